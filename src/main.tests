// These tests run the real main on a simulated machine.
import server/scenarios { CommandResult, run_command, start_command, write_file }
import ./sample { example_setup }

const example_stories: [u8] = embed "../example/stories.json"
const example_report: [u8] = embed "../example/report.txt"

// Runs a test's commands on a machine that starts with the example's files.
pub fn with_tool(scene: fn()) {
  scenarios.run(main, autostart: false, () => {
    write_file("setup", example_setup)
    write_file("stories", example_stories)
    scene()
  })
}

fn failure(exit_code: u8, message: Str) -> CommandResult {
  CommandResult { exit_code, stderr: "gift-check: {message}\n" }
}

test "the example's files give the example's report" with scenarios {
  with_tool(() => {
    expect run_command("setup stories") == CommandResult { stdout: example_report.utf8_lossy() }
  })
}

test "the JSON report has each verdict, and a message only for the accepted gift" with scenarios {
  with_tool(() => {
    entries = json.parse(run_command("setup stories --json").stdout)
    reviews = entries.root().items().map(entry => entry.at("review"))
    expect reviews.map(review => review.at("verdict").text())
      == ["accept", "revise", "ask_moderator"]
    expect reviews.map(review => review.at("message_for_recipient").has_value())
      == [true, false, false]
  })
}

test "a file that's missing or wrong is refused" with scenarios {
  with_tool(() => {
    expect run_command("setup x") == failure(2, "\"x\": no such file or folder")
    expect run_command("setup setup") == failure(1, "setup: must be a list")

    write_file("stories", example_stories.replace("2400", "-1"))
    result = run_command("setup stories")
    expect result.exit_code == 1 and result.stdout == "" and result.stderr.contains("[0].words")

    write_file("setup", example_setup.replace(`["Fluff"]`, `["Baking"]`))
    expect run_command("setup stories")
      == failure(1, "setup: these themes are beneath themselves: Baking")
  })
}

test "a setup is refused for two themes beneath each other, or a misleading nickname"
    with scenarios {
  with_tool(() => {
    circular = `"name": "Character Death", "broader": ["Drowning"]`
    write_file("setup", example_setup.replace(`"name": "Character Death"`, circular))
    expect run_command("setup stories")
      == failure(1, "setup: these themes are beneath themselves: Character Death, Drowning")

    write_file("setup", example_setup.replace(`["Samira"]`, `["Samira", "Sam & Mira"]`))
    expect run_command("setup stories")
      == failure(1, "setup: the synonym “Sam & Mira” reads as another relationship")
  })
}

test "a misspelled field is refused, and not skipped" with scenarios {
  field = each("broader", "unwanted")
  with_tool(() => {
    write_file("setup", example_setup.replace(field, "{field}s"))
    result = run_command("setup stories")
    expect result.exit_code == 1 and result.stderr.contains("{field}s")
  })
}

test "a request's own list has to be a list" with scenarios {
  with_tool(() => {
    write_file("setup", example_setup.replace(`"tags": ["Sam & Vega"]`, `"unwanted": "Jo"`))
    result = run_command("setup stories")
    expect result.exit_code == 1 and result.stdout == "" and result.stderr.contains("unwanted")
  })
}

test "a member's name can't forge a line or control the terminal" with scenarios {
  with_tool(() => {
    write_file("stories", example_stories.replace(`"writer": "Wren"`, `"writer": "W\n\u001b[2J"`))
    expect run_command("setup stories").stdout.contains("\n2. W \u{fffd}[2J for Quill: revise\n")
  })
}

// Changes one byte of the example's setup, or cuts it short there.
test "a damaged setup is refused or used, and never crashes the library" (
  position: u16,
  new_byte: u8?,
) {
  var input = copy example_setup
  index = Int(position) % input.size
  if new_byte is some(byte) { input[index] = byte } else { input.truncate(index) }

  setup = json.decode_strict<Setup>(input) catch _ { return }
  checker = Exchange(setup) catch _ { return }
  for story in json.decode_strict<List<Story>>(example_stories) {
    expect not checker.check(story).note_for_writer.is_empty()
  }
}

test "a reader that goes away ends the tool with 141" with scenarios {
  with_tool(() => {
    process = start_command("setup stories")
    process.close_output()
    expect process.wait_for_exit(1m) == 141
  })
}
