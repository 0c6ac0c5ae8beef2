// A fixed number of stacks, which are linked through one list so that they needn't each allocate.

pub const bucket_count = 1024

pub type Bucket = Int where 0 <= it < bucket_count

// `next` is the position of the entry below, and 0 is the bottom of every stack.
data Entry { item: u32, next: u32 }

const taken = -1

pub type Buckets {
  pub readonly size: Size = 0,
  tops: [u32; bucket_count] = [0; bucket_count],
  entries: List<Entry> = [Entry { item: 0, next: 0 }],
  owners: ProofOnly<List<Int>> = proof_only([taken]),  // The bucket that each entry is in.
}
  claim @owners.size == @entries.size, @entries.size > 0, @owners[0] == taken
  claim @size == @owners.count(owner => owner != taken)
  claim every bucket in 0..bucket_count {
    @tops[bucket] == 0 or (@tops[bucket] < @owners.size and @owners[@tops[bucket]] == bucket)
  }
  // Each stack runs through all of its bucket's entries, from the newest to the oldest.
  claim every at in 0..@owners.size {
    @owners[at] == taken
      or (0 <= @owners[at] < bucket_count
        and at <= @tops[@owners[at]]
        and @entries[at].next < at
        and (@entries[at].next == 0 or @owners[@entries[at].next] == @owners[at]))
  }
  claim every at in 0..@owners.size {
    every older in 0..at {
      if @owners[at] != taken and @owners[older] == @owners[at] { older <= @entries[at].next }
    }
  }

pub spec fn Buckets.has(self, bucket: Int, item: u32) -> Bool {
  claim if result { @size > 0 }

  0 <= bucket and any at in 0..@owners.size { @owners[at] == bucket and @entries[at].item == item }
}

// One that isn't empty, if there are any items.
pub spec fn Buckets.some_bucket(self) -> Int {
  opaque

  claim if @size > 0 {
    0 <= result < bucket_count and any item: u32 { @has(result, item) }
  }

  at = @owners.find_where(owner => owner != taken) else return 0
  prove @has(@owners[at], @entries[at].item)
  @owners[at]
}

pub fn Buckets.new() -> Buckets {
  claim result.size == 0

  Buckets {}
}

pub fn Buckets.clear(edit self) {
  claim @size == 0

  @size = 0
  @tops.fill(0)
  @entries.truncate(1)
  @owners = proof_only([taken])
}

pub inline fn Buckets.is_empty(self, bucket: Bucket) -> Bool {
  claim result == every item: u32 { not @has(bucket, item) }

  prove @tops[bucket] == 0 or @has(bucket, @entries[@tops[bucket]].item)
  @tops[bucket] == 0
}

pub inline fn Buckets.push(edit self, bucket: Bucket, item: u32) {
  claim @size == old @size + 1 and @has(bucket, item)
  claim every b: Bucket {
    every other: u32 {
      if (old self).has(b, other) { @has(b, other) }
    }
  }

  at = u32(@entries.size)
  @entries.push(Entry { item, next: @tops[bucket] })
  @tops[bucket] = at
  @size += 1
  @owners = proof_only(@owners + [bucket])
}

// Takes the bucket's newest item.
pub inline fn Buckets.pop(edit self, bucket: Bucket) -> u32 {
  claim @size == old @size - 1
  claim every b: Bucket {
    every other: u32 {
      if (old self).has(b, other) and other != result { @has(b, other) }
    }
  }

  at = @tops[bucket]
  if at == 0 { panic("the bucket is empty") }
  @tops[bucket] = @entries[at].next
  @size -= 1
  @owners = proof_only(@owners.with_item_at(at, taken))
  @entries[at].item
}
