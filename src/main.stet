// close-chain DAY
//
// Brings a day of linked home sales to completion.
import cli
import io
import system
import ./day_file
import ./desk { Desk }
import ./narration
import ./runner
import ./summary { Summary }

// Closes a day of linked home sales against simulated offices.
data Options { file: cli.FileOrDash }

Options is cli.Cli { file as "DAY" }

fn report_error(exit_code: u8, message: Str) -> u8 {
  io.report(exit_code, "close-chain: {system.unquoted_line(message)}")
}

fn main() -> u8 {
  options = cli.read<Options>("close-chain") catch e { return cli.report(e) }
  text = io.reader_or_stdin(options.file.path()).read_all() catch e {
    return report_error(2, "{e}")
  }

  file = day_file.parse(text) catch e { return report_error(2, e.message) }

  desk = runner.run(file) catch _ { panic("a call to an office was cut short by a panic") }
  summary = Summary.new(desk)
  io.write_stdout(report(desk, summary)) catch e {
    return report_error(3, "the report is incomplete: {e}")
  }

  if not summary.unresolved.is_empty() { return 4 }
  if summary.postponed.is_empty() { 0 } else { 1 }
}

fn report(desk: Desk, summary: Summary) -> Text {
  today = desk.books.day
  var text = ""
  add_section(edit text, "Plan, before final figures", narration.opening_plan(today))
  add_section(edit text, "The day", desk.log.map(entry => narration.describe_entry(today, entry)))
  add_section(edit text, "Completed", summary.completed)
  add_section(edit text, "Postponed", summary.postponed)
  add_section(edit text, "Unresolved", summary.unresolved)
  add_section(edit text, "Between homes", summary.between_homes)
  add_section(edit text, "Top-ups", summary.top_ups)
  add_section(edit text, "Paid out", summary.paid_out)
  text
    + "{summary.completed.size} completed, {summary.postponed.size} postponed, {summary.unresolved.size} unresolved\n"
}

fn add_section(edit text: Text, title: Str, items: [Text]) {
  if items.is_empty() { return }
  text.add("{title}\n")
  for item in items { text.add("  {item}\n") }
  text.add("\n")
}
