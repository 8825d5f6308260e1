// Reads the command line, saves the picture if one was asked for, and prints the lines.
import cli
import io
import ./command_line
import ./report { Report }
import ./saving
import ./signals

fn main() -> u8 {
  options = command_line.read() catch e { return cli.report(e) }
  report = Report.new(options) catch e { return cli.report(e) }

  if options.out is some(file) {
    format = command_line.format_of(file) catch e { return cli.report(e) }

    // A save that's canceled removes its unfinished file, which is hidden and can be gigabytes.
    exit_code = signals.cancel_before_exit(() => {
      saving.save(report.picture(format), file.path()) catch e {
        return if e.reason is :canceled { 1 } else { io.report(1, "moon: {e}") }
      }

      0
    })

    if exit_code != 0 { return exit_code }
  }

  for line in report.lines() { Console.print(line) }
  0
}
