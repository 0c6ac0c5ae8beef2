// Changes what an atlas says, and gives it checksums to match.
import bytes { Bytes }
import crc
import random
import ./atlas_file { Shelf }
import ./evidence { Parts }
import ./fixtures { parts_of }

pub fn forged(saved: [u8], change: fn(edit Parts)) -> List<u8> {
  var parts = parts_of(:contents(copy saved))
  change(edit parts)

  var file = copy saved[..saved.find_or_end('\n') + 1]
  parts.contents.tiles = shelved(edit file, parts.tiles)
  parts.contents.strand_pages = shelved(edit file, parts.strand_pages)
  parts.contents.junctions.pages = shelved(edit file, parts.junction_pages)
  parts.contents.roads.pages = shelved(edit file, parts.road_pages)
  contents = bytes.encode(parts.contents)
  concat([file, contents, u64(contents.size).le_bytes(), crc.crc64(0, contents).le_bytes()])
}

fn shelved<T: Bytes<bytes.Anywhere>>(edit file: List<u8>, parts: [T]) -> Shelf {
  var shelf = Shelf { starts: [file.size], checksums: [] }
  for part in parts {
    encoded = bytes.encode(part)
    file.extend(encoded)
    shelf.starts.push(file.size)
    shelf.checksums.push(crc.crc64(0, encoded))
  }

  shelf
}

// Changes one number in the first parts, or cuts one of their lists short.
pub fn garble(edit rng: random.Rng, edit parts: Parts) {
  huge = [0, -1, 1 << 40, Int.max_value()][rng.below(4)]
  small = u32(rng.below(1 << rng.below(32)))
  match rng.below(17) {
    0 => parts.contents.unit = huge
    1 => change_one(edit rng, edit parts.contents.junctions.firsts, huge)
    2 => change_one(edit rng, edit parts.junction_pages[0].offsets, huge)
    3 => change_one(edit rng, edit parts.junction_pages[0].strands, small)
    4 => parts.road_pages.clear()
    5 => change_one(edit rng, edit parts.strand_pages[0].starts, small)
    6 => change_one(edit rng, edit parts.strand_pages[0].name_starts, small)
    7 => change_one(edit rng, edit parts.tiles[0].starts, small)
    8 => change_one(edit rng, edit parts.tiles[0].targets, small)
    9 => change_one(edit rng, edit parts.tiles[0].seconds, small)
    10 => change_one(edit rng, edit parts.tiles[0].ends, small)
    11 => change_one(edit rng, edit parts.tiles[0].rows, u16.wrap(small))
    12 => parts.tiles[0].restricted[0] ^= u64(1) << rng.below(20)
    13 => change_one(edit rng, edit parts.strand_pages[0].names, u8.wrap(small))
    else => change_one(edit rng, edit parts.strand_pages[0].records, u8.wrap(small))
  }
}

fn change_one<T: Plain>(edit rng: random.Rng, edit list: List<T>, value: T) {
  if list.is_empty() { return }
  at = rng.below(list.size)
  if rng.below(5) == 0 { list.truncate(at) } else { list[at] = value }
}
