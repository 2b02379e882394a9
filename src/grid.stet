// Facts about a grid that's kept in a list, one row after another. None of this is compiled.

internal spec fn cell_index(column: Int, row: Int, columns: Int) -> Int {
  opaque
  row * columns + column
}

internal proof fn cell_is_in_list(column: Int, row: Int, columns: Int, rows: Int) {
  about cell_index(column, row, columns), cell_index(0, rows, columns)

  require 0 <= column < columns, 0 <= row < rows

  claim 0 <= cell_index(column, row, columns) < cell_index(0, rows, columns)
}

internal proof fn cells_are_apart(
  column: Int,
  row: Int,
  other_column: Int,
  other_row: Int,
  columns: Int,
) {
  about cell_index(column, row, columns), cell_index(other_column, other_row, columns)

  require 0 <= column < columns, 0 <= other_column < columns

  claim if cell_index(column, row, columns) == cell_index(other_column, other_row, columns) {
    column == other_column and row == other_row
  }
}
