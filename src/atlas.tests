import random
import system { FakeDisk }
import ./fixtures { atlas_bytes, contents_of, open_atlas, saved_atlas, try_to_open }
import ./forger
import ./messy
import ./old_router { OldRouter }

with Fs, Disk, FileInfo, FileControl = FakeDisk.new()

const town = "junction 1\njunction 2\nroad 7 1 2 60\nroad 9 1 2 70\n"

fn is_accepted(today: Str) -> Bool {
  try_to_open(saved_atlas("{town}closed 7"), today) is not none
}

test is_accepted {
  town                          => true
  "closed 9\n# Repairs\n{town}" => true
  "{town}closed 6"              => false
  "{town}closed 8"              => false
  "{town}closed 10"             => false
  town.replace("60", "59")      => false
}

test "every junction is found where the loader has it, and no other number is" {
  var rng = random.new(5)
  text = messy.roads_text(edit rng, each(1, index_page_size + 1), longest: 100)
  network = OldRouter.load(text).network()
  source = saved_atlas(text)
  var atlas = open_atlas(source, text)
  for junction in network.junctions {
    for number in [junction.number - 1, junction.number, -1] {
      found = atlas.reading_as_needed(source, partial => partial.find_junction(number))
      expect found == network.find_junction(number)
      expect found is none or found.map(index => atlas.junction(index).0) == number
    }
  }
}

test "a trip that needs very many parts gets them all at once" {
  source = saved_atlas(town)
  var atlas = open_atlas(source, town)
  atlas.parts_read = most_single_parts
  expect atlas.reading_as_needed(source, partial => partial.find_junction(2)) == 1
  expect atlas.tiles.all(tile => not tile.starts.is_empty())
}

test "closures can't take a file past the loader's limit on lines" {
  source = saved_atlas(town)
  nearly_full = Contents { ..contents_of(source), line_count: max_lines - 1 }
  expect Atlas.for_roads(source, nearly_full, Skim.of("{town}closed 7", true)) is not none
  expect Atlas.for_roads(source, nearly_full, Skim.of("{town}closed 7\nclosed 9", true)) is none
}

test "a part that's saved empty counts as damage, and isn't asked for forever" {
  source: Source =
    :contents(forger.forged(atlas_bytes(town), (edit parts) => parts.tiles[0] = Tile {}))
  var atlas = open_atlas(source, town)
  expect atlas.reading_as_needed(source, partial => partial.own_place(0)) fails Damaged {}
}
