// The command line. This is the only module that reaches the outside world.
import cli
import ./phase { Phase }

// Draws the moon, and prints its phase name, lit fraction and age.
data Options { command: Command }

type Command =
  | elongation(degrees: F64)  // the moon at an elongation: 0 is new, 90 first quarter, 180 full

Options is cli.Cli { command as "COMMAND" }

fn main() -> u8 {
  options = cli.read<Options>("moon") catch e { return cli.report(e) }
  :elongation(degrees) = options.command
  moon = Phase.from_elongation(phase.within_turn(degrees))
  Console.print("elongation {moon.angle}: {moon.name().title}, {moon.figures()}")
  0
}
