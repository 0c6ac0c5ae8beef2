// These tests run the real main, and the real C code, on a simulated machine.
import server/scenarios { CommandResult, run_command, write_file }

const town: [u8] = embed "../examples/town.roads"

fn in_town(scene: fn()) {
  scenarios.run(main, autostart: false, files: [("town", town)], scene)
}

fn refusal(message: Str) -> CommandResult {
  CommandResult { exit_code: 2, stderr: "directions: {message}\n" }
}

test "check counts what's in a roads file, or says what's wrong with it" with scenarios {
  in_town(() => {
    expect run_command("check town")
      == CommandResult { stdout: "Junctions: 8\nRoads: 9 (1 closed)\nBanned turns: 1\n" }
    expect run_command("check city") == refusal("city: no such file or folder")

    write_file("city", "junction 1\nclosed 4\n")
    expect run_command("check city") == refusal("city: line 2: there's no road 4")
  })
}
