import random
import system { FakeDisk }
import ./atlas_maker
import ./evidence { Parts }
import ./fixtures { layout_of, parts_of, saved_atlas, town }
import ./forger
import ./messy
import ./rows { far }
import ./strands { StrandPage }
import ./tiles { arrives, leaves }

with Fs, Disk, FileInfo, FileControl = FakeDisk.new()

fn is_sound(take parts: Parts, text: Str) -> Bool {
  passes(Evidence { parts, plan: atlas_maker.plan_for(layout_of(text)) })
}

test "an atlas passes the audit against its own roads" (seed: u64) {
  var rng = random.new(seed)
  text = if rng.below(2) == 0 {
    messy.roads_text(edit rng, 1 + rng.below(40), longest: 1_000_000)
  } else {
    messy.streets_text(edit rng, 1 + rng.below(60), [1, 10, 1_000_000][rng.below(3)])
  }

  expect is_sound(parts_of(saved_atlas(text)), text)
}

test "the audit fails against roads that differ in any way but their names and closures" {
  parts = parts_of(saved_atlas(town()))
  expect is_sound(parts, town().replace("Depot", "Yard").replace("closed 15", "closed 10"))
  for (before, after) in [
    ("6 4 120", "6 4 119"),
    ("6 4 120", "6 4 121"),
    ("oneway 13", "road 13"),
    ("road 17", "oneway 17"),
    ("road 17", "road 19"),
    ("road 17", "# road 17"),
    ("junction 8", "junction 9"),
    ("closed 15", "road 19 1 4 5"),
    ("closed 15", "junction 9"),
    ("noturn 10 2 12", "noturn 10 2 11"),
  ] {
    expect not is_sound(parts, town().replace(before, after))
  }
}

test "the audit fails if a road has a ban that the roads don't" {
  var parts = parts_of(saved_atlas(town()))
  parts.strand_pages = parts_of(saved_atlas("{town()}noturn 10 2 11\n")).strand_pages
  expect not is_sound(parts, town())
}

test "the audit fails if a road or a junction is listed in the wrong strand" {
  var parts = parts_of(saved_atlas(town()))
  match each(0..3) {
    0 => parts.junction_pages[0].strands[2] ^= 1
    1 => parts.road_pages[0].strands[2] ^= 1
    else => parts.contents.closed_strands[0] ^= 1
  }

  expect not is_sound(parts, town())
}

test "the audit fails if any edge is missing at either end, is slower or leads elsewhere" {
  parts = parts_of(saved_atlas(town()))
  for i, target in parts.tiles[0].targets {
    for change in 0..4 {
      var changed = copy parts
      edit tile = changed.tiles[0]
      match change {
        0 => tile.targets[i] &= ~(if target & leaves != 0 { leaves } else { arrives })
        1 => tile.targets[i] ^= 4
        2 => tile.seconds[i] += 1
        else => tile.ends[i] ^= 2
      }

      expect not is_sound(changed, town())
    }
  }
}

test "the audit fails if a link is missing or slower at both ends" {
  parts = parts_of(saved_atlas(town()))
  is_missing = each(true, false)
  for end in parts.tiles[0].ends {
    var changed = copy parts
    edit tile = changed.tiles[0]
    for i in 0..tile.ends.size {
      if tile.ends[i] / 2 != end / 2 { continue }
      if is_missing { tile.targets[i] &= ~(leaves | arrives) } else { tile.seconds[i] += 1 }
    }

    expect not is_sound(changed, town())
  }
}

test "the audit fails if a landmark overestimates by a second, or says that there's no way" {
  text = "junction 1\njunction 2\nroad 1 1 2 10\nroad 2 1 2 20\nroad 3 1 2 30"
  parts = parts_of(saved_atlas(text))
  wrong_time: u16 = each(11, far)
  for at, time in parts.tiles[0].rows {
    if time != 10 { continue }
    var changed = copy parts
    changed.tiles[0].rows[at] = wrong_time
    expect not is_sound(changed, text)
  }

  var coarser = copy parts
  coarser.contents.unit = each(2, -1)
  expect is_sound(parts, text) and not is_sound(coarser, text)
}

test "whatever is garbled, the audit comes to a verdict, and junctions and legs that pass are the same" (
  seed: u64,
) {
  var rng = random.new(seed)
  text = messy.streets_text(edit rng, 2 + rng.below(20))
  parts = parts_of(saved_atlas(text))
  for _ in 0..20 {
    var garbled = copy parts
    forger.garble(edit rng, edit garbled)
    if not is_sound(garbled, text) { continue }
    expect garbled.junction_pages == parts.junction_pages
    expect legs_in(garbled.strand_pages[0]) == legs_in(parts.strand_pages[0])
  }
}

// Each leg's road, junctions, time and directions.
fn legs_in(page: StrandPage) -> List<Text> {
  var legs = List<Text>()
  for k in 0..page.starts.size - 1 {
    strand = page.strand(k) else panic("it has passed")
    for leg in strand.legs {
      numbers = [leg.road.number, leg.from.number, leg.to.number]
      legs.push("{numbers} {leg.seconds} {leg.goes_forward} {leg.goes_backward}")
    }
  }

  legs
}
