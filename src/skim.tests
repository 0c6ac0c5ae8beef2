import random
import ./messy
import ./plain_loader

fn skimmed(text: [u8]) -> Skim { Skim.of(text, is_file_start: true) }

const town = "junction 1\njunction 2\nroad 7 1 2 60 closed 7\n"

// The closures that a skim finds in the text, or none if it finds that the town has changed.
fn closures_in(text: Str) -> List<Int>? {
  skim = skimmed(text)
  if skim.fingerprint() == skimmed(town).fingerprint() { skim.closed } else { none }
}

test closures_in {
  "{town}closed 7"                              => [7]
  "\u{feff}closed 8\n{town}\t closed\t007 \r\n" => [8, 7]
  "# Été\n\n \r\n{town}"                        => []
  town.trim()                                   => none
  "closed 7\n\u{feff}{town}"                    => none
  "{town.trim()}closed 7"                       => none
  "{town}closed7"                               => none
  "{town}closed +7"                             => none
  "{town}closed 7 7"                            => none
  "{town}closed 9223372036854775808"            => none
  "{town}# note\rclosed 7"                      => none
  "{town}# \0"                                  => none
  "{town}noturn 7 2 7"                          => none
  town.replace("60", "59")                      => none
}

expect skimmed(concat([town, "# ", [u8(0xff)]])).fingerprint() != skimmed(town).fingerprint()

test "a skim finds the loader's closures, and fingerprints the lines that lay out roads" (
  seed: u64,
) {
  var rng = random.new(seed)
  text = messy.roads_text(edit rng, 1 + rng.below(40)).trim_suffix("\n") + "\n"
  lines = text.trim_prefix("\u{feff}").split('\n').list()
  layout = lines
    .filter(line => line.words().first() is some(word) and word != "closed" and word != "#")
    .map(line => "{line}\n")
    .join("")
  closed = plain_loader.load(text).roads.filter(road => road.is_closed).map(road => road.number)

  skim = skimmed(text)
  var expected = Fingerprinter.new()
  expected.add(layout)
  expect skim.fingerprint() == expected.finish()
  expect skim.closed.sorted() == closed
}
