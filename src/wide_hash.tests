import random

fn noise(edit rng: random.Rng, size: Size) -> List<u8> {
  List.filled_by(size, _ => u8(rng.below(256)))
}

test "each lane is SHA-256" (seed: u64) {
  var rng = random.new(seed)
  size = 64 * (1 + rng.below(3)) - 9  // That leaves just room for the standard's padding.
  messages = List.filled_by(lane_count, _ => noise(edit rng, size))
  padded = messages.map(message => concat([message, [u8(0x80)], u64(8 * size).be_bytes()]))

  var stripes = List<u8>()
  for at in 0..size + 9 by 4 {
    for message in padded { stripes.extend(message[at..at + 4].reversed()) }
  }

  states = lane_states(stripes)
  for lane, message in messages {
    expect states.flat_map(words => copy words[lane].be_bytes()[..]) == sha256.sha256(message)[..]
  }
}

test "every byte counts, and so does the size" {
  var rng = random.new(1)
  text = noise(edit rng, 2 * stripe_size + 5)
  var digests = Set.of([digest_of(text)])
  for at in 0..text.size {
    var changed = copy text
    changed[at] ^= u8(1) << (at % 8)
    expect digests.add(digest_of(changed))
    expect digests.add(digest_of(List.filled(at, u8(0))))
  }
}
