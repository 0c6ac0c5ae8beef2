// Changes what an atlas says, and gives it checksums to match.
import bytes { Bytes }
import crc
import ./atlas_file { Shelf, Source }
import ./evidence { Parts }

pub fn forged(saved: [u8], change: fn(edit Parts)) -> List<u8> {
  source: Source = :contents(copy saved)
  var parts = Parts.read(source, source.read_contents() else panic("it's an atlas"))
  change(edit parts)

  var file = copy saved[..saved.find_or_end('\n') + 1]
  parts.contents.tiles = shelved(edit file, parts.tiles)
  parts.contents.strand_pages = shelved(edit file, parts.strand_pages)
  parts.contents.junctions.pages = shelved(edit file, parts.junction_pages)
  parts.contents.roads.pages = shelved(edit file, parts.road_pages)
  contents = bytes.encode(parts.contents)
  concat([file, contents, u64(contents.size).le_bytes(), crc.crc64(0, contents).le_bytes()])
}

fn shelved<T: Bytes<bytes.Anywhere>>(edit file: List<u8>, parts: [T]) -> Shelf {
  var shelf = Shelf { starts: [file.size], checksums: [] }
  for part in parts {
    encoded = bytes.encode(part)
    file.extend(encoded)
    shelf.starts.push(file.size)
    shelf.checksums.push(crc.crc64(0, encoded))
  }

  shelf
}
