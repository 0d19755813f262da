// These tests run the real main, and the real Python module, on a simulated machine.
import server/scenarios { CommandResult, run_command, start_command, write_file }
import ./old_matcher { OldMatcher }

const map: [u8] = embed "../examples/polder.geojson"
const trace: [u8] = embed "../examples/ride.gpx"
const card: [u8] = embed "../examples/card.txt"

// Sets the machine up, with the example as its files "map" and "trace".
pub fn with_tool(scene: fn()) {
  scenarios.run(main, autostart: false, files: [("map", map), ("trace", trace)], scene)
}

pub fn refusal(exit_code: Int, message: Str) -> CommandResult {
  CommandResult { exit_code, stderr: "junctions: {message}\n" }
}

test "the example's card" with scenarios {
  with_tool(() => {
    expect run_command("map trace") == CommandResult { stdout: card.utf8_lossy() }
  })
}

test "input that can't be used is refused, and no card is printed" with scenarios {
  with_tool(() => {
    expect run_command("map x") == refusal(2, "x: no such file or folder")
    expect run_command("trace map")
      == refusal(2, "trace: must be JSON, but has a syntax error at byte 0")

    write_file("cut", `<gpx><trkpt lat="52" lon="5"/>`)
    expect run_command("map cut") == refusal(2, "cut: the file is cut short, on line 1, column 31")

    write_file(
      "moved",
      map.utf8_lossy().replace(`"coordinates": [5.0, 52.0]`, `"coordinates": [6, 53]`),
    )
    expect run_command("moved trace")
      == refusal(2, "moved: junction 45 at 53.00000,6.00000 isn't a point of any path")
  })
}

test "a wrong answer from Python is reported" with scenarios {
  OldMatcher.look_up.answer_next(:ok([]))
  with_tool(() => {
    expect run_command("map trace")
      == refusal(1, "the Python module's answer doesn't fit the map and the trace")
  })
}

test "no answer from Python is reported" with scenarios {
  OldMatcher.look_up.answer_next(:malformed)
  with_tool(() => {
    expect run_command("map trace") == refusal(1, "the Python module didn't answer")
  })
}

test "names in the map can't forge a line of the card" with scenarios {
  with_tool(() => {
    forged = map.utf8_lossy().replace("Veerweg", `\nTotal`).replace(`"12"`, `"\nTotal"`)
    write_file("forged", forged)
    expect run_command("forged trace").stdout.count("\nTotal") == 1
  })
}

test "output that's lost is reported" with scenarios {
  with_tool(() => {
    process = start_command("map trace")
    process.close_output()
    expect process.wait_for_exit(1m) == 3
  })
}

test "--trim takes a whole number from 1 to 10000" with scenarios {
  with_tool(() => {
    for value in ["0", "10001", "-5", "1.5", "1e3", "500m", "''", "99999999999999999999", ""] {
      outcome = run_command("map trace --trim {value}")
      expect outcome == CommandResult { exit_code: 2, stderr: outcome.stderr }
      expect outcome.stderr.lines()[0].contains("--trim")
    }

    untrimmed = card.utf8_lossy().replace("\nMatch", "\nNothing was left out.\n\nMatch")
    expect run_command("--trim 1 map trace") == CommandResult { stdout: untrimmed }
    expect run_command("--trim 10000 map trace") == CommandResult { stdout: untrimmed }
  })
}

test "--reverse takes no value" with scenarios {
  with_tool(() => {
    outcome = run_command("--reverse=yes map trace")
    expect outcome == CommandResult { exit_code: 2, stderr: outcome.stderr }
    expect outcome.stderr.lines()[0].contains("--reverse")
  })
}
