// These tests run the real main on a simulated machine.
import server/scenarios { becomes_true, run_command, start_command }
import ./sitting { replies }

const readme: [u8] = embed "../README.md"

fn with_tool(scene: fn()) { scenarios.run(main, autostart: false, scene) }

test "each line is answered before the next is typed" with scenarios {
  with_tool(() => {
    process = start_command("--coast 1")
    expect becomes_true(1s, () => process.stdout().contains("(coast 1)"))
    process.type_text("hear B\n")
    expect becomes_true(1s, () => process.stdout().contains("Captain Voss"))
    process.type_text("quit\n")
    expect process.wait_for_exit(1s) == 0
  })
}

test "the game ends with its input, even partway through a line" with scenarios {
  with_tool(() => {
    played = run_command("", input: "\nhear B")
    expect played.exit_code == 0 and played.stdout.contains("Captain Voss")
  })
}

test "no line is read after `quit` or `reveal`" with scenarios {
  with_tool(() => {
    last = each("quit", "reveal")
    played = run_command("--coast 1", input: "{last}\nhear A\ncrews\n")
    expect played.exit_code == 0 and played.stdout.ends_with("help\n\n{replies(last)}\n")
    expect replies("quit") == "You cap the ink. This was coast 1.\n"
  })
}

test "a coast's number has to be a number" with scenarios {
  with_tool(() => {
    refused = run_command("--coast north")
    expect refused.exit_code == 2 and refused.stdout == "" and refused.stderr.contains("integer")
  })
}

test "a reader that goes away ends the tool with 141" with scenarios {
  with_tool(() => {
    process = start_command("")
    process.close_output()
    expect process.wait_for_exit(1m) == 141
  })
}

test "without a number, games are on different coasts" with scenarios {
  with_tool(() => {
    openings = List.filled_by(3, _ => copy run_command("").stdout)
    expect Set.of(openings).size > 1
  })
}

test "README.md's example prints what it shows" with scenarios {
  with_tool(() => {
    lines = `hear B\nsame A5 B1\nsame A2 B2\nquit\n`
    played = run_command("--coast 1", input: lines.replace(`\n`, "\n"))
    expect readme.contains("printf '{lines}' | tmp/main --coast 1\n")
    expect readme.contains("text\n{played.stdout}```\n")
  })
}
