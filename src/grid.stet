// Where each moon goes in a picture. Cells are filled from left to right, a row at a time.

pub data Grid {
  columns: Size,
  blanks: Size,  // the empty cells before the first moon
  moons: Size,
} where blanks < columns

pub fn Grid.single_row(moons: Size) -> Grid { Grid { columns: moons, blanks: 0, moons } }

pub fn Grid.rows(self) -> Int { (@blanks + @moons).ceil_div(@columns) }

// Which of the moons is in a cell, counting from 0, or none if the cell is empty.
pub fn Grid.index_at(self, row: Int, column: Int) -> Size? {
  index = row * @columns + column - @blanks
  if 0 <= index < @moons { index } else { none }
}
