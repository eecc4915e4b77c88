// close-chain DAY
//
// Brings a day of linked home sales to completion.
import cli
import io
import system
import ./day_file
import ./narration
import ./runner

// Closes a day of linked home sales against simulated offices.
data Options { file: cli.FileOrDash }

Options is cli.Cli { file as "DAY" }

fn report_error(exit_code: u8, message: Str) -> u8 {
  io.report(exit_code, "close-chain: {system.unquoted_line(message)}")
}

fn main() -> u8 {
  options = cli.read<Options>("close-chain") catch e { return cli.report(e) }
  text = io.reader_or_stdin(options.file.path()).read_all() catch e {
    return report_error(2, "{e}")
  }

  file = day_file.parse(text) catch e { return report_error(2, e.message) }

  desk = runner.run(file) catch _ { panic("a call to an office was cut short by a panic") }
  report = [
    section("Plan, before final figures", narration.opening_plan(file.day)),
    section("The day", desk.log.map(entry => narration.describe_entry(file.day, entry))),
  ].join("\n")
  io.write_stdout(report) catch e { return report_error(3, "the report is incomplete: {e}") }

  0
}

fn section(title: Str, items: [Text]) -> Text {
  var text = "{title}\n"
  for item in items { text.add("  {item}\n") }
  text
}
