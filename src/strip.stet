// What a picture shows, whatever its format: one or more moons in a row, each in a square cell.
import ./disk { Diameter }
import ./phase { Phase }

pub data Moon {
  label: Text,  // the time or the elongation that was asked for
  phase: Phase,
}

pub fn Moon.line(self) -> Text { "{@label}: {@phase.name().title}, {@phase.figures()}" }

pub data Strip { moons: List<Moon>, diameter: Diameter, has_earthshine: Bool }

// The sky on each side of a disk, in pixels.
pub fn Strip.margin(self) -> Int { @diameter.ceil_div(10) }

pub fn Strip.cell_size(self) -> Int { @diameter + 2 * @margin() }

pub fn Strip.width(self) -> Int { @moons.size * @cell_size() }
