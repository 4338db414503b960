// gift-check SETUP STORIES [--json]
//
// Reads the two files, has the library check each story, and prints the moderator's report.
import cli
import io
import json { Json }
import system
import ../exchange { Exchange, Setup, Story }
import ./report

// Checks gift stories against their recipients' requests and dislikes.
data Options {
  setup: cli.File,    // the tag hierarchy, the minimum length and the recipients
  stories: cli.File,  // the submitted stories
  json: Bool,         // print the report as JSON
}

Options is cli.Cli { setup as "SETUP", stories as "STORIES" }

// Each case holds the message for the user.
type Failure = invalid(Text) | read_failed(Text) | write_failed(Text)

// Reading is strict, since a misspelled "broader" would otherwise let unwanted themes by.
fn read_json<T: Json + Owned>(file: cli.File) -> T {
  contents = io.read(file.path()) catch e { fail Failure.read_failed("{e}") }
  json.decode_strict<T>(contents) catch e { fail Failure.invalid("{file}: {e}") }
}

fn run(options: Options) {
  setup = read_json<Setup>(options.setup)
  checker = Exchange(setup) catch e { fail Failure.invalid("{options.setup}: {e.message()}") }
  stories = read_json<List<Story>>(options.stories)

  entries = stories.map(story => report.Entry(story, checker.check(story)))
  output = if options.json { report.as_json(entries) } else { report.as_text(entries) }
  io.with_stdout(printer => printer(output)) catch e {
    fail Failure.write_failed("the output is incomplete: {e.text()}")
  }
}

// Prints the message on standard error, with any control characters escaped, and returns the code.
fn report_error(exit_code: u8, message: Str) -> u8 {
  io.report(exit_code, "gift-check: {system.unquoted_line(message)}")
}

fn main() -> u8 {
  options = cli.read<Options>("gift-check") catch e { return cli.report(e) }
  run(options) catch failure {
    return match failure {
      :invalid(message) => report_error(1, message)
      :read_failed(message) => report_error(2, message)
      :write_failed(message) => report_error(3, message)
    }
  }

  0
}
