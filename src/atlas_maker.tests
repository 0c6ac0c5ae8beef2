import random
import system { FakeDisk }
import ./atlas_file { Damaged, Source }
import ./fixtures { atlas_bytes, contents_of, layout_of, padding, parts_of, saved_atlas, town }
import ./forger
import ./layout { Label }
import ./messy
import ./old_router { OldRouter }
import ./strands { StrandPage }
import ./tiles { Tile }

with Fs, Disk, FileInfo, FileControl = FakeDisk.new()

// Returns false if it isn't an atlas.
fn read_every_part(source: Source) -> Bool {
  contents = source.read_contents() else return false
  _ = source.read_shelf<Tile>(contents.tiles)
  _ = source.read_shelf<StrandPage>(contents.strand_pages)
  _ = source.read_shelf<IndexPage>(contents.junctions.pages)
  _ = source.read_shelf<IndexPage>(contents.roads.pages)
  true
}

test "an atlas records its roads file, and where the closed road is" {
  source = saved_atlas(town())
  contents = contents_of(source)
  expect read_every_part(source)
  expect contents.line_count == 18 and contents.closed_roads == [15]
  expect source.read_part<IndexPage>(contents.roads.pages, 0).strands[5]
    == contents.closed_strands[0]
}

test "damage to any byte of an atlas is noticed, and so is cutting it short" {
  saved = atlas_bytes(town())
  for at in 0..saved.size {
    var damaged = copy saved
    damaged[at] ^= u8(1) << (at % 8)
    expect not (read_every_part(:contents(damaged)) catch Damaged(_) { false })
    expect not (read_every_part(:contents(copy saved[..at])) catch Damaged(_) { false })
  }
}

expect can_hold(layout_of("junction 1\nroad 1 1 1 1073741822\nroad 2 1 1 1"))
expect not can_hold(layout_of("junction 1\nroad 1 1 1 1073741822\nroad 2 1 1 2"))

test "a part that's said to be outside the file counts as damage" {
  source: Source = :contents(atlas_bytes(town()))
  shelf = Shelf { starts: each([], [19], [19, 1 << 60], [-1, 30], [30, 19]), checksums: [0] }
  expect source.read_shelf<Tile>(shelf) fails Damaged {}
}

// Every label that directions could show.
fn labels_in(source: Source) -> List<(Int, List<u8>)> {
  pages = parts_of(source).strand_pages
  var labels = List<Label>()
  for page in pages {
    for k in 0..page.starts.size - 1 {
      strand = page.strand(k) else panic("it has been judged true")
      labels.push(strand.first)
      for leg in strand.legs { labels.extend([leg.road, leg.to]) }
    }
  }

  labels.map(label => (label.number, copy label.name))
}

test "whatever is forged, an atlas that's judged true shows the same numbers and names" (
  seed: u64,
) {
  var rng = random.new(seed)
  text = messy.streets_text(edit rng, 2 + rng.below(20)) + padding(fill: " ")
  loaded = Loaded { old_router: OldRouter.load(text), skim: Skim.of(text, is_file_start: true) }
  saved = atlas_bytes(text)
  expect judge(:contents(saved), loaded) == :true_atlas

  for _ in 0..20 {
    forged = forger.forged(saved, (edit parts) => forger.garble(edit rng, edit parts))
    if judge(:contents(forged), loaded) != :true_atlas { continue }
    expect labels_in(:contents(forged)) == labels_in(:contents(saved))
  }
}
