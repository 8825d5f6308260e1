// Reads the command line, saves the picture if one was asked for, and prints the lines.
import cli
import io
import sockets
import tasks
import ./command_line { Format }
import ./report { Report }
import ./saving

fn save(report: Report, format: Format, path: Path) {
  match format {
    :svg => saving.save(path, report.svg())
    :ppm => saving.save_with(path, add => report.write_ppm(pixels => {
      if not tasks.yield_now() { fail io.error(path, :canceled) }
      add(pixels)
    }))
  }
}

// Returns the exit code. A signal such as Ctrl-C cancels the save before it ends the program, so
// that the unfinished file, which is hidden and can be gigabytes, is removed.
fn save_until_signal(report: Report, format: Format, path: Path) -> u8 {
  (exit_code, received) = sockets.until_signal([:int, :term, :hup], 5s, () => {
    save(report, format, path) catch e {
      return if e.reason is :canceled { 1 } else { io.report(1, "moon: {e}") }
    }

    u8(0)
  })

  signal = received else return exit_code
  Signals.exit_with_signal(signal)
  signal.exit_code()
}

fn main() -> u8 {
  options = command_line.read() catch e { return cli.report(e) }
  report = Report.new(options) catch e { return cli.report(e) }

  if options.out is some(file) {
    format = command_line.format_of(file) catch e { return cli.report(e) }
    exit_code = save_until_signal(report, format, file.path())
    if exit_code != 0 { return exit_code }
  }

  for line in report.lines() { Console.print(line) }
  0
}
