import random

// Takes the whole text at once.
fn plain_fingerprint(text: Str) -> Fingerprint {
  stretches = text.replace(marker, "{marker}|").split('|').list()
  digests = stretches.flat_map(stretch => copy digest_of(stretch)[..])
  Fingerprint { digest: sha256.sha256(digests), size: text.size }
}

test "a fingerprint covers each stretch in order, however the lines are shared out" (seed: u64) {
  var rng = random.new(seed)
  var text = "", whole = Fingerprinter.new()
  for _ in 0..rng.below(6) {
    var piece = Fingerprinter.new()
    for _ in 0..rng.below(4) {
      words = List.filled_by(rng.below(5), _ => {
        if rng.below(3) == 0 { "{marker}" } else { "137".repeat(rng.below(1 << rng.below(10))) }
      })

      line = "{words.join("")}\n"
      text.add(line)
      piece.add(line)
    }

    whole.extend(piece)
  }

  expect whole.finish() == plain_fingerprint(text)
}
