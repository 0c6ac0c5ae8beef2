// Atlases that earlier releases saved, which are in test/samples.
import server/scenarios { CommandResult, run_command, write_file }
import ../fixtures { padding, town }
import ../main {
  expect_warning, in_town, large_town, slow_warning, to_hospital, unusual_break, with_atlas,
}
import ../old_router { OldModule }

// The release whose fingerprint was a CRC-64 prepared this from the test's roads.
const crc_only_atlas: [u8] = embed "../../test/samples/crc_only.atlas"

// The release that left links and dead ends as long as they came prepared this from the test's
// roads.
const long_strands_atlas: [u8] = embed "../../test/samples/long_strands.atlas"

// The release that allowed unusual line breaks prepared this from the test's roads.
const hidden_closure_atlas: [u8] = embed "../../test/samples/hidden_closure.atlas"

test "an atlas from before the audit only steers the plain router" with scenarios {
  in_town(() => {
    write_file("town", town() + padding(fill: " "))
    write_file("marks", crc_only_atlas)
    expect run_command("route town 1 4 --landmarks marks") == CommandResult {
      stdout: "{to_hospital}\nResult: 145 s, 5 junctions examined\n",
      stderr: slow_warning,
    }

    expect OldModule.finish.calls.size == 1
  })
}

test "an atlas with a long link and a long dead end still answers, and passes its audit"
    with scenarios {
  in_town(() => {
    ring_and_valley = List.filled_by(80, at => {
      "junction {at}\nroad {at} {at} {if at < 40 { (at + 1) % 40 } else { at - 1 }} 5\n"
    })

    write_file("town", ring_and_valley.join("") + padding(fill: " "))
    write_file("marks", long_strands_atlas)
    expect run_command("route town 79 10 --landmarks marks").stdout.contains("Result: 255 s")
    expect OldModule.finish.calls.size == 0
    expect_warning("", "79 10")
  })
}

test "an unusual line break hides no closure from an atlas, even one made with it in a name"
    with scenarios {
  with_atlas(() => {
    write_file("town", "{large_town()}# Flooded.\u{c}closed 13\n")
    expect run_command("route town 1 4 --landmarks marks") == unusual_break("town: line 27")

    roads = town().replace("closed 15", "road 19 7 8 600 Ferry\u{2028}closed 15")
    write_file("town", roads + padding(fill: " "))
    write_file("marks", hidden_closure_atlas)
    expect run_command("route town 1 4 --landmarks marks") == unusual_break("town: line 25")
  })
}
