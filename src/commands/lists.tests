// How the trips, the fleet and the calls are read, and their mistakes reported.
import server/scenarios { CommandResult, run_command, write_file }
import ../fixtures { town }
import ../main { in_town, refusal, run_assign, unusual_break, with_atlas }

test "a batch with a mistake in it isn't begun" with scenarios {
  in_town(() => {
    expect run_command("batch town -", input: "1 4\n\n1 9")
      == refusal("line 3 of the trips: there's no junction 9")
    for line in ["1", "1 2 3", "1 x", "1 99999999999999999999"] {
      expect run_command("batch town -", input: line)
        == refusal("line 1 of the trips: expected the numbers of two junctions")
    }
  })
}

test "a comment that ends in a carriage return doesn't swallow the trips after it" with scenarios {
  in_town(() => {
    expect run_command("batch town -", input: "8 1\n# Monday\r1 4\r7 3\r")
      == refusal("line 2 of the trips: the line has a carriage return in it")
  })
}

test "a trip's line can't have a byte-order mark, but for two at the start of the batch"
    with scenarios {
  in_town(() => {
    for (input, line_number) in [
      ("1 4\n\u{feff}7 3\n", 2),
      (" \u{feff}1 4", 1),
      ("\u{feff}\u{feff}\u{feff}1 4", 1),
    ] {
      expect run_command("batch town -", input: input)
        == refusal("line {line_number} of the trips: expected the numbers of two junctions")
    }

    expect run_command("batch town -", input: "\u{feff}\u{feff}1 4\n\u{feff}\u{a0}\n")
      == run_command("batch town -", input: "1 4")
  })
}

test "a mistake in the fleet or the calls refuses the run, with no warning" with scenarios {
  with_atlas(() => {
    options = each("", "--landmarks marks", "--landmarks lost")
    for (line, problem) in [
      ("T1 tow 3 by 13", "road 13 doesn't lead into junction 3"),
      ("T1 tow 3 by 10", "road 10 doesn't lead into junction 3"),
      ("T1 tow 3 by 9", "there's no road 9"),
      ("T1 tow 3 by 19", "there's no road 19"),
      ("T1 tow 3 by -9223372036854775808", "there's no road -9223372036854775808"),
      ("T1 tow 9", "there's no junction 9"),
    ] {
      expect run_assign("A1 ambulance 1\n{line}\n", "C1 ambulance 4\n", options)
        == refusal("line 2 of the fleet: {problem}")
    }

    expect run_assign(
      "A1 ambulance 1\nA2 ambulance 6\n",
      "C1 ambulance 4\nC1 ambulance 2\n",
      options,
    ) == refusal("line 2 of the calls: the name C1 is repeated")
    expect run_assign("A1 ambulance 1\n", "C1 ambulance 6 then 4\nC2 tow 6 then 9\n", options)
      == refusal("line 2 of the calls: there's no junction 9")
    expect run_command("assign nowhere fleet calls {options}")
      == refusal("calls: no such file or folder")
  })
}

test "a bad destination refuses the run, even if its call would go unserved" with scenarios {
  in_town(() => {
    fleet = "A1 ambulance 1\n"
    expect run_assign(fleet, "C1 ambulance 6 then 4\nC2 tow 6 then 99\n")
      == refusal("line 2 of the calls: there's no junction 99")
    expect run_assign(fleet, "C1 ambulance 6 then 4 then 1\n") == refusal(
      "line 1 of the calls: expected NAME KIND JUNCTION, and perhaps within SECONDS and then JUNCTION"
    )
  })
}

test "an unusual line break doesn't hide a call" with scenarios {
  in_town(() => {
    expect run_assign("A1 ambulance 1\n", "# Urgent\u{85}C1 ambulance 2\n")
      == unusual_break("line 1 of the calls")
  })
}

test "a vehicle that's in two joined lists isn't sent twice, though the second has a byte-order mark"
    with scenarios {
  in_town(() => {
    fleet = "\u{feff}A1 ambulance 1\nA2 ambulance 6\n\u{feff}A1 ambulance 1\n"
    expect run_assign(fleet, "C1 ambulance 2\nC2 ambulance 5\n")
      == refusal("line 3 of the fleet: the name A1 is repeated")
  })
}

test "joined lists with different names work, and no byte-order mark is printed" with scenarios {
  in_town(() => {
    write_file("town", "#1 in a series of maps, from Åby…\n{town()}")
    stdout = """
      Call C1: send A3
      From School (junction 6) to Hospital (junction 4)
        1. Take Ring Road (road 17) to Hospital (junction 4), 120 s
      Result: arrives in 120 s, 120 s driving

      Call C2: send Å2
      From Old Mill (junction 5) to Farm (junction 7)
        1. Take road 18 to Farm (junction 7), 70 s
      Result: arrives in 70 s, 70 s driving

      Total: 2 calls, 2 sent

      """
    first = "\u{feff}A1 ambulance 1\n#A7 ambulance 4\n"
    second = "\u{feff}# 2 more from Åby\n\u{feff}\u{feff}Å2 ambulance 5\nA3 ambulance 6\n"
    expect run_assign("{first}{second}", "C1 ambulance 4\n\u{feff}C2 ambulance 7\n")
      == CommandResult { stdout }
  })
}

test "a call that's named #1042 is refused, and doesn't vanish" with scenarios {
  in_town(() => {
    fleet = "A1 ambulance 1\nA2 ambulance 6\n"
    expect run_assign(fleet, "#1042 ambulance 3\n#1043 ambulance 4\n")
      == refusal("line 1 of the calls: a name can't begin with #")
    expect run_assign(fleet, "C1 ambulance 2\n  #1042 ambulance 3\n")
      == refusal("line 2 of the calls: a name can't begin with #")
    expect run_command("batch town -", input: "#1 4\n").stdout
      == "Total: 0 trips, 0 junctions examined\n"
  })
}

test "the fleet and the calls may be empty or long, and a name can't control the terminal"
    with scenarios {
  in_town(() => {
    expect run_assign("", "").stdout == "Total: 0 calls, 0 sent\n"
    expect run_assign("", "\u{1b}[2J any 1").stdout
      == "Call \u{fffd}[2J: no vehicle left\n\nTotal: 1 call, 0 sent\n"

    lines = List.filled_by(1001, i => "N{i} van 1\n")
    expect run_assign(lines[1..].join(""), lines.join("")).stdout
      .ends_with("\nTotal: 1,001 calls, 1,000 sent\n")
  })
}
