import random

test "items come out in order of their keys, however far apart those are" (seed: u64) {
  var rng = random.new(seed)
  var queue = BucketQueue.new()
  for _ in 0..2 {
    queue.restart(rng.below(9000) - 4500)
    var keys = Map<u32, Int>()
    for item in 0..200 {
      key = queue.key
        + if rng.below(8) == 0 { window - rng.below(2) } else { rng.below(1 << rng.below(14)) }
      queue.push(key, u32(item))
      keys[u32(item)] = key
      while queue.size() > 0 and rng.below(5) < 2 {
        lowest = keys.values().min()
        queue.advance()
        expect keys.swap_remove(queue.pop()) == lowest and queue.key == lowest
      }

      expect queue.size() == keys.size
    }
  }
}
