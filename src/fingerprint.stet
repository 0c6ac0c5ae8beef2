// Tells whether two texts are the same, when each is read in pieces on several cores.
//
// A core doesn't know how much of the text came before its piece. So the text is cut after each
// `marker`, wherever that is, and the fingerprint is the hash of the stretches' hashes.
import bytes { Bytes }
import masks
import sha256 { Sha256 }
import ./wide_hash { Digest, digest_of }

// An atlas from before there was a digest has a blank one, so it matches no roads file.
pub data Fingerprint { digest: Digest = [0; 32], size: Size = 0 }

pub Fingerprint is Bytes {
  is_saved = true
  removed = ["checksum"]
}

// This comes up every few hundred lines of a roads file. A text without it is hashed on one core.
const marker = "1379"

// Some whole lines. What's before their first cut and after their last is kept as it is, since the
// lines on either side may add to it.
pub type Fingerprinter {
  head: List<u8>? = none,  // None if there's no cut so far.
  digests: List<Digest> = [],
  tail: List<u8> = [],
  pub readonly size: Size = 0,
  pub readonly text: ProofOnly<List<u8>> = proof_only([]),  // All the lines.
}

pub fn Fingerprinter.new() -> Fingerprinter { Fingerprinter {} }

pub fn Fingerprinter.add(edit self, lines: [u8]) {
  claim @text == old @text + lines

  @text = proof_only(@text + lines)
  @size += lines.size
  var rest = lines
  while end_of_marker(rest) is some(end) {
    @cut_after(rest[..end])
    rest = rest[end..]
  }

  @tail.extend(rest)
}

fn Fingerprinter.cut_after(edit self, text: [u8]) {
  if @head is none {
    @head = concat([@tail, text])
  } else if @tail.is_empty() {
    @digests.push(digest_of(text))
  } else {
    @tail.extend(text)
    @digests.push(digest_of(@tail))
  }

  @tail.clear()
}

// Adds the lines that come next.
pub fn Fingerprinter.extend(edit self, later: Fingerprinter) {
  @text = proof_only(@text + later.text)
  if later.head is some(head) { @cut_after(head) }
  @digests.extend(later.digests)
  @tail.extend(later.tail)
  @size += later.size
}

pub fn Fingerprinter.finish(self) -> Fingerprint {
  var hash = Sha256.new()
  if @head is some(head) { hash.add(digest_of(head)) }
  for digest in @digests { hash.add(digest) }
  Fingerprint { digest: hash.digest_with(digest_of(@tail)), size: @size }
}

simd fn end_of_marker(text: [u8]) -> Size? {
  var at: Size = 0
  while at + 67 <= text.size {
    found = masks.bitmask_x64(
      k => (text[at + k] == marker[0])
        & (text[at + k + 1] == marker[1])
        & (text[at + k + 2] == marker[2])
        & (text[at + k + 3] == marker[3])
    )
    if found != 0 { return at + masks.first_set_bit(found) + marker.size }
    at += 64
  }

  at + (try text[at..].find_bytes(marker)) + marker.size
}
