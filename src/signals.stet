// Ctrl-C, SIGTERM and SIGHUP, which would otherwise end the program with no chance to clean up.
import sockets

const time_to_clean_up = 5s

// Runs `work`, and returns its exit code. If a signal comes, it cancels the work, and then ends the
// program by that signal, as a shell expects.
pub fn cancel_before_exit(work: fn() -> u8) -> u8 {
  (exit_code, received) = sockets.until_signal([:int, :term, :hup], time_to_clean_up, work)
  signal = received else return exit_code
  Signals.exit_with_signal(signal)
  signal.exit_code()
}
