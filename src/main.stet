// close-chain DAY
//
// Brings a day of linked home sales to completion.
import cli
import io
import system
import ./day { dollars }
import ./day_file

// Closes a day of linked home sales against simulated offices.
data Options { file: cli.FileOrDash }

Options is cli.Cli { file as "DAY" }

fn report_error(exit_code: u8, message: Str) -> u8 {
  io.report(exit_code, "close-chain: {system.unquoted_line(message)}")
}

fn main() -> u8 {
  options = cli.read<Options>("close-chain") catch e { return cli.report(e) }
  text = io.reader_or_stdin(options.file.path()).read_all() catch e {
    return report_error(2, "{e}")
  }

  file = day_file.parse(text) catch e { return report_error(2, e.message) }

  for sale in file.day.sales { Console.print("{sale.home}: {dollars(sale.price)}") }

  0
}
