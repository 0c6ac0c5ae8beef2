// A priority queue for a search, whose keys are whole numbers that never fall below the last one
// taken. Each of the next few keys has a bucket of its own, and any that's further off waits in a
// heap.
import ./buckets { Bucket, Buckets, bucket_count }

const window = bucket_count

data Waiting { key: Int, item: u32 }

fn is_before(a: Waiting, b: Waiting) -> Bool { a.key < b.key }

fn bucket_for(key: Int) -> Bucket { key.floor_mod(window) }

pub type BucketQueue {
  pub readonly key: Int = 0,  // No item has a lower key.
  near: Buckets = Buckets.new(),
  later: Heap<Waiting> = Heap(),
}
  claim is_heap(@later.items(), is_before)
  claim every waiting in @later.items() { waiting.key >= @key + window }

// The item was pushed with that key, and hasn't been taken.
pub spec fn BucketQueue.has(self, key: Int, item: u32) -> Bool {
  claim if result { key >= @key and @count() > 0 }

  is_queued(@key, @near, @later, key, item)
}

spec fn is_queued(lowest: Int, near: Buckets, later: Heap<Waiting>, key: Int, item: u32) -> Bool {
  (lowest <= key < lowest + window and near.has(key.floor_mod(window), item))
    or any waiting in later.items() { waiting.key == key and waiting.item == item }
}

pub spec fn BucketQueue.count(self) -> Int { @near.size + @later.size }

pub inline fn BucketQueue.size(self) -> Int {
  claim result == @count()

  @near.size + @later.size
}

pub fn BucketQueue.new() -> BucketQueue { BucketQueue {} }

// Empties the queue, for keys of at least `key`.
pub fn BucketQueue.restart(edit self, key: Int) {
  claim @count() == 0

  @key = key
  @near.clear()
  @later.clear()
}

pub inline fn BucketQueue.push(edit self, key: Int, item: u32) {
  require key >= @key
  claim @has(key, item) and @count() == (old self).count() + 1
  claim every k: Int {
    every other: u32 {
      if (old self).has(k, other) { @has(k, other) }
    }
  }

  if key - @key < window {
    @near.push(bucket_for(key), item)
  } else {
    @later.push(Waiting { key, item }, is_before)
  }
}

pub inline fn BucketQueue.has_more_at_key(self) -> Bool { not @near.is_empty(bucket_for(@key)) }

// Moves `key` up to the lowest that any item has.
pub inline fn BucketQueue.advance(edit self) {
  require @size() > 0
  claim @has_more_at_key() and @count() == (old self).count()
  claim every key: Int {
    every item: u32 {
      if (old self).has(key, item) { @has(key, item) }
    }
  }

  while not @has_more_at_key() {
    decreases (@later.size, @keys_to_go())

    @step()
  }
}

spec fn BucketQueue.keys_to_go(self) -> Int { (@near.some_bucket() - @key).floor_mod(window) }

// Leaves a key that has no items.
inline fn BucketQueue.step(edit self) {
  proved require not @has_more_at_key(), @count() > 0
  claim @later.size < old @later.size
    or (@later.size == old @later.size and @keys_to_go() < (old self).keys_to_go())
  claim @key > old @key and @count() == (old self).count()
  claim every key: Int {
    every item: u32 {
      if (old self).has(key, item) { @has(key, item) }
    }
  }

  @key = if @near.size == 0 and @later.peek() is some(first) { first.key } else { @key + 1 }
  if not @later.is_empty() { admit(@key, edit @near, edit @later) }
}

// Moves the items that are now within the window to their buckets.
fn admit(lowest: Int, edit near: Buckets, edit later: Heap<Waiting>) {
  proved require is_heap(later.items(), is_before)
  proved require every waiting in later.items() { waiting.key >= lowest }
  claim is_heap(later.items(), is_before)
    and near.size + later.size == old near.size + old later.size
  claim every waiting in later.items() { waiting.key >= lowest + window }
  claim later.size < old later.size or (identical(near, old near) and identical(later, old later))
  claim every key: Int {
    every item: u32 {
      if is_queued(lowest, old near, old later, key, item) {
        is_queued(lowest, near, later, key, item)
      }
    }
  }

  while later.peek() is some(first) and first.key - lowest < window {
    invariant is_heap(later.items(), is_before)

    near.push(bucket_for(first.key), first.item)
    later.pop(is_before)
  }
}

// Takes an item whose key is `key`. Of several, it's usually the newest.
pub inline fn BucketQueue.pop(edit self) -> u32 {
  claim @count() == (old self).count() - 1
  claim every key: Int {
    every item: u32 {
      if (old self).has(key, item) and item != result { @has(key, item) }
    }
  }

  @near.pop(bucket_for(@key))
}
