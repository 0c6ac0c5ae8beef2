// A priority queue for a search, whose keys are whole numbers that never fall below the last one
// taken. Each of the next few keys has a list of its own, and any that's further off waits in a
// heap.

const window = 1024

// Lists are linked by position in `entries`, where 0 is the end.
data Entry { item: u32, next: u32 }
data Waiting { key: Int, item: u32 }

fn is_before(a: Waiting, b: Waiting) -> Bool { a.key < b.key }

pub type BucketQueue {
  pub readonly key: Int = 0,  // No item has a lower key.
  pub readonly size: Size = 0,
  heads: [u32; window] = [0; window],
  entries: List<Entry> = [Entry { item: 0, next: 0 }],
  first_free: u32 = 0,
  later: Heap<Waiting> = Heap(),
}

pub fn BucketQueue.new() -> BucketQueue { BucketQueue {} }

// Empties the queue, for keys of at least `key`.
pub fn BucketQueue.restart(edit self, key: Int) {
  @key = key
  @size = 0
  @heads.fill(0)
  @entries.truncate(1)
  @first_free = 0
  @later.clear()
}

pub inline fn BucketQueue.push(edit self, key: Int, item: u32) {
  require key >= @key

  @size += 1
  if key - @key < window { @link(key, item) } else { @later.push(Waiting { key, item }, is_before) }
}

inline fn BucketQueue.link(edit self, key: Int, item: u32) {
  if @first_free == 0 {
    @first_free = u32(@entries.size)
    @entries.push(Entry { item: 0, next: 0 })
  }

  at = @first_free
  @first_free = @entries[at].next
  @entries[at] = Entry { item, next: @heads[key & (window - 1)] }
  @heads[key & (window - 1)] = at
}

pub inline fn BucketQueue.has_more_at_key(self) -> Bool { @heads[@key & (window - 1)] != 0 }

// Moves `key` up to the lowest that any item has.
pub inline fn BucketQueue.advance(edit self) {
  require @size > 0

  while @heads[@key & (window - 1)] == 0 {
    @key += 1
    if not @later.is_empty() { @admit_later() }
  }
}

fn BucketQueue.admit_later(edit self) {
  if @size == @later.size and @later.peek() is some(first) { @key = first.key }
  while @later.peek() is some(first) and first.key - @key < window {
    @link(first.key, first.item)
    @later.pop(is_before)
  }
}

// Takes an item that has the lowest key, which is then `key`. Of several, it's usually the newest.
pub inline fn BucketQueue.pop(edit self) -> u32 {
  require @size > 0

  @advance()
  at = @heads[@key & (window - 1)]
  entry = @entries[at]
  @heads[@key & (window - 1)] = entry.next
  @entries[at].next = @first_free
  @first_free = at
  @size -= 1
  entry.item
}
