// A rectangle of numbers, some of which may be missing. They're heights, depths or, in a grid of
// catchments, the ids of places.
import ./units { Length }

// Rows and columns count from 0, and row 0 is at the top.
pub data Cell { row: Int, column: Int }

Cell is Shown {
  fn text(self) -> Text { "row {@row}, column {@column}" }
}

// `values` is in reading order: the top row first, and each row from left to right. A cell's
// position in that order is called its index.
pub data Grid { rows: Size, columns: Size, values: List<Length?> }
  where rows > 0, columns > 0, i128(rows) * i128(columns) == values.size

// Returns none if the cell is outside the grid.
pub fn Grid.index_of(self, cell: Cell) -> Size? {
  claim (result is not none) == (0 <= cell.row < @rows and 0 <= cell.column < @columns)
  claim if result is some(index) { index == cell.row * @columns + cell.column }

  if not (0 <= cell.row < @rows and 0 <= cell.column < @columns) { return none }
  cell.row * @columns + cell.column
}

pub fn Grid.cell_at(self, index: Size) -> Cell {
  Cell { row: index / @columns, column: index % @columns }
}

// Returns none if the cell is outside the grid, or its value is missing.
pub fn Grid.get(self, cell: Cell) -> Length? { @values[try @index_of(cell)] }

test "cells are found by row and column, and a row doesn't run on into the next" {
  grid = Grid { rows: 2, columns: 3, values: [1, 2, 3, 4, none, 6] }
  expect grid.get(Cell { row: 1, column: 0 }) == 4
  expect grid.cell_at(5) == Cell { row: 1, column: 2 }
  for (row, column) in [(1, 1), (0, 3), (1, -1), (2, 0), (-1, 0)] {
    expect grid.get(Cell { row, column }) is none
  }
}
