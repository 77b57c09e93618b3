// A town is a small grid of squares, which are named as in a street atlas, from A1 at the top left.

pub const min_side = 3
pub const max_side = 12

pub type Coordinate = Int where 0 <= it < max_side, "That square isn't on the map."
pub type Side = Int where min_side <= it <= max_side, "Choose a number from 3 to 12."

pub data Square { column: Coordinate, row: Coordinate }
pub data Grid { columns: Side, rows: Side }

pub const largest = Grid { columns: max_side, rows: max_side }

pub fn column_name(column: Coordinate) -> Text { "{Char(u8('A' + u8(column)))}" }

pub fn Square.name(self) -> Text { "{column_name(@column)}{@row + 1}" }

pub fn Square.at(column: Int, row: Int) -> Square? {
  Square { column: try Coordinate.of(column), row: try Coordinate.of(row) }
}

// Squares that meet only at a corner don't touch.
pub fn Square.touches(self, other: Square) -> Bool {
  claim result
    == ((@row == other.row and (@column == other.column + 1 or @column + 1 == other.column))
      or (@column == other.column and (@row == other.row + 1 or @row + 1 == other.row)))

  (@column - other.column).abs() + (@row - other.row).abs() == 1
}

// One of the squares that touches this one, if any does.
pub fn Square.neighbor_in(self, squares: Set<Square>) -> Square? {
  claim if result is some(next) {
    squares.has(next) and @touches(next)
  } else {
    every other in squares { not @touches(other) }
  }

  for (right, down) in [(1, 0), (0, 1), (-1, 0), (0, -1)] {
    if Square.at(@column + right, @row + down) is some(next) and squares.has(next) { return next }
  }

  none
}

pub fn Grid.has(self, square: Square) -> Bool { square.column < @columns and square.row < @rows }

// The square at that place, or else the nearest one on the grid's edge.
pub fn Grid.nearest(self, column: Int, row: Int) -> Square {
  Square { column: column.clamp(0, @columns - 1), row: row.clamp(0, @rows - 1) }
}

// Every square, in reading order.
pub fn Grid.squares(self) -> List<Square> {
  claim every square: Square { result.has(square) == @has(square) }

  var squares = List<Square>()
  for row in 0..@rows {
    for column in 0..@columns { squares.push(Square { column, row }) }
  }

  squares
}

// The squares between two opposite corners, including those.
pub fn rectangle(from: Square, to: Square) -> Set<Square> {
  var found = Set<Square>()
  for row in min(from.row, to.row)..=max(from.row, to.row) {
    for column in min(from.column, to.column)..=max(from.column, to.column) {
      found.add(Square { column, row })
    }
  }

  found
}

// Reads a name that's written in the source, such as "B3".
pub fn square(name: Str) -> Square {
  row = name[1..].to_int() else panic("a square's name ends in its row")
  Square.at(Int(name[0]) - Int(u8('A')), row - 1) else panic("no grid has that square")
}

// Reads names and rectangles that are written in the source, such as "A1 B1:C3".
pub fn squares(names: Str) -> Set<Square> {
  var found = Set<Square>()
  for word in names.words() {
    (first, last) = word.cut(':')
    found.add_all(rectangle(square(first), square(last else first)))
  }

  found
}
