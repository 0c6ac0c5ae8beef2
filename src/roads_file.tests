import random
import system { FakeDisk }
import ./fingerprint { Fingerprint }
import ./messy
import ./old_router { BadLine }
import ./plain_loader { expect_loaded_plainly }

with Fs, Disk, FileInfo, FileControl = FakeDisk.new()

fn findings(skim: Skim) -> (Fingerprint, List<Int>, Size) {
  (skim.fingerprint(), skim.closed, skim.left_out_lines)
}

fn expect_cut_short(contents: [u8], piece_size: Size) {
  io.save("roads", contents)
  expect skim_file("roads", piece_size) is none
  _ = load("roads", piece_size) catch BadLine(e) {
    expect e.line_number == contents.split('\n').count()
    expect e.problem == "the last line has no line feed, so the file may be cut short"
    return
  }

  panic("it was loaded")
}

// Loading and skimming it in pieces of this size has to come to the same as reading it whole.
fn try_in_pieces(text: Str, piece_size: Size) {
  if not text.is_empty() and not text.ends_with("\n") {
    expect_cut_short(text, piece_size)
    return try_in_pieces("{text}\n", piece_size)
  }

  io.save("roads", text)
  expect_loaded_plainly(text, () => {
    loaded = load("roads", piece_size)
    expect findings(loaded.skim) == findings(Skim.of(text, is_file_start: true))
    expect text.is_empty() or skim_file("roads", piece_size).map(findings) == findings(loaded.skim)
    loaded.old_router.network()
  })
}

test "however a file is cut up, it has the same roads or the same mistake" (seed: u64) {
  var rng = random.new(seed)
  text = messy.roads_text(edit rng, 1 + rng.below(20))
  piece_size = 4 + rng.below(1 << rng.below(11))
  try_in_pieces(text, piece_size)
  try_in_pieces(messy.spoiled(edit rng, text), piece_size)
}

test "wherever an unusual line break is, the file isn't skimmed, and its first bad line is named" (
  seed: u64,
) {
  var rng = random.new(seed)
  var text = messy.roads_text(edit rng, 1 + rng.below(20))
  if rng.below(2) == 0 { text = messy.spoiled(edit rng, text) }
  for _ in 0..=rng.below(2) { text = messy.with_unusual_break(edit rng, text).0 }
  piece_size = 1 + rng.below(1 << rng.below(11))
  try_in_pieces(text, piece_size)
  expect skim_file("roads", piece_size) is none
}

test "a file that stops in the middle of a line is neither loaded nor skimmed" (seed: u64) {
  var rng = random.new(seed)
  text = messy.roads_text(edit rng, 1 + rng.below(20))
  piece_size = 1 + rng.below(1 << rng.below(11))
  cut = text.bytes[..1 + rng.below(text.size)].trim_end_chars("\n")
  if not cut.is_empty() { expect_cut_short(cut, piece_size) }
}

test "a byte-order mark is only skipped at the start of the file" {
  try_in_pieces("\u{feff}junction 1\n\u{feff}junction 2\n", each(1..20))
}

test "a file that isn't UTF-8 is refused as that, even after another mistake" {
  io.save("roads", concat(["street 1\njunction 1 ", [u8(0xff)], "\n"]))
  expect load("roads", each(4, 1000)) fails io.Error { reason: :not_utf8, .. }
}
