// Why a blur's cells and its time off the map add up to its seconds.
part of blur

// The table is made from floats, so this is worked out as the program is built.
const table_rises: Bool = every step in 0..steps { cumulative[step] <= cumulative[step + 1] }

proof fn later_entries_are_higher(early: Int, late: Int) {
  require 0 <= early <= late <= steps
  decreases late
  claim cumulative[early] <= cumulative[late]

  if early < late {
    later_entries_are_higher(early, late - 1)
    prove table_rises
    prove cumulative[late - 1] <= cumulative[late]
  }
}

proof fn fractions_rise(bell: Bell, edge: Edge) {
  claim bell.fraction_before(edge) <= bell.fraction_before(edge + 1)

  later_entries_are_higher(
    ((bell.origin + bell.stride * edge) >> step_bits).clamp(0, steps),
    ((bell.origin + bell.stride * (edge + 1)) >> step_bits).clamp(0, steps),
  )
}

spec fn Blur.seconds_in_row(self, row: Edge) -> Seconds {
  max(@seconds_south_of(row + 1) - @seconds_south_of(row), 0)
}

spec fn Blur.seconds_west_of(self, column: u16, row: Edge) -> Int {
  portion(@seconds_in_row(row), @across.fraction_before(column), row_dither(@seed, row))
}

proof fn shares_rise(blur: Blur, column: Edge, row: Edge) {
  claim blur.seconds_south_of(row) <= blur.seconds_south_of(row + 1)
  claim blur.seconds_west_of(column, row) <= blur.seconds_west_of(column + 1, row)

  // A portion rises with its fraction, on either axis.
  fractions_rise(blur.up, row)
  fractions_rise(blur.across, column)
}

// The seconds that are on the map in the rows before `end`.
spec fn Blur.seconds_in_rows(self, grid: Grid, end: Edge) -> Int {
  decreases end

  if end == 0 { return 0 }
  @seconds_in_rows(grid, end - 1)
    + @seconds_west_of(u16(grid.columns), end - 1)
    - @seconds_west_of(0, end - 1)
}

proof fn cells_add_up_to_a_row(blur: Blur, columns: Edge, row: Edge) {
  decreases columns
  claim range_list(0, columns).sum(column => blur.seconds_in(u16(column), row))
    == blur.seconds_west_of(columns, row) - blur.seconds_west_of(0, row)

  if columns > 0 { cells_add_up_to_a_row(blur, columns - 1, row) }
}

proof fn cells_add_up_to_rows(blur: Blur, grid: Grid, rows: Edge) {
  decreases rows
  claim range_list(0, rows)
      .sum(row => range_list(0, grid.columns).sum(column => blur.seconds_in(u16(column), u16(row))))
    == blur.seconds_in_rows(grid, rows)

  if rows > 0 {
    cells_add_up_to_rows(blur, grid, rows - 1)
    cells_add_up_to_a_row(blur, u16(grid.columns), rows - 1)
  }
}

proof fn whole_rows_add_up(blur: Blur, grid: Grid, rows: Edge) {
  require blur.across.fraction_before(0) == 0,
    blur.across.fraction_before(u16(grid.columns)) == whole
  decreases rows
  claim blur.seconds_in_rows(grid, rows) == blur.seconds_south_of(rows) - blur.seconds_south_of(0)

  if rows > 0 {
    whole_rows_add_up(blur, grid, rows - 1)
    shares_rise(blur, 0, rows - 1)
  }
}

proof fn outer_rows_are_empty(blur: Blur, grid: Grid, first: Edge, end: Edge) {
  require first <= end <= blur.up.side, end <= blur.up.first or blur.up.end <= first
  decreases end
  claim blur.seconds_in_rows(grid, end) == blur.seconds_in_rows(grid, first)
  claim blur.seconds_south_of(end) == blur.seconds_south_of(first)

  if first < end {
    outer_rows_are_empty(blur, grid, first, end - 1)
    prove blur.up.fraction_before(end) == blur.up.fraction_before(end - 1)
  }
}
