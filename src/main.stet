// The command line. This is the only module that reaches the outside world.
import cli
import io
import ./disk { Diameter }
import ./phase { Phase }
import ./ppm
import ./strip { Moon, Strip }

// Prints the moon's phase name, lit fraction and age, and with --out draws it.
data Options {
  out: cli.File?,        // save a picture, as FILE.ppm
  size: Diameter = 400,  // the disk's diameter
  no_earthshine: Bool,   // leave the dark part black
  command: Command,
}

type Command =
  // the moon at an elongation: 0 is new, 90 first quarter, 180 full
  | elongation(degrees: F64, Limb)

data Limb {
  limb: F64?,  // where the bright limb faces: 0 is up, 90 left, 180 down, 270 right
}

Options is cli.Cli {
  out as "-o --out FILE", size as "--size PIXELS", command as "COMMAND"
}

Limb is cli.Cli { limb as "--limb DEGREES" }

fn Command.moons(self) -> List<Moon> {
  match self {
    :elongation(degrees, options) => {
      elongation = phase.within_turn(degrees)
      limb = options.limb.map(angle => phase.within_turn(angle))
      [Moon { label: "elongation {elongation}", phase: Phase.from_elongation(elongation, limb) }]
    }
  }
}

fn main() -> u8 {
  options = cli.read<Options>("moon") catch e { return cli.report(e) }
  strip = Strip {
    moons: options.command.moons(),
    diameter: options.size,
    has_earthshine: not options.no_earthshine,
  }

  if options.out is some(file) {
    if not file.text().lower_ascii().ends_with(".ppm") {
      return cli.report(cli.invalid("moon", "--out has to end in .ppm"))
    }

    io.save_with(file.path(), add => ppm.write(strip, add)) catch e {
      return io.report(1, "moon: {e}")
    }
  }

  for moon in strip.moons { Console.print(moon.line()) }
  0
}
