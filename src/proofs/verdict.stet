// Why a row with no blanks needs no search.
part of verdict

// A row with nothing left to fill is its own completion.
proof fn full_rows_are_whole(row: Row, rules: Rules) {
  require is_complete(row, rules.sizes)

  claim if is_partial_row(row, rules) { can_be_completed(row, rules) }

  if not is_partial_row(row, rules) { return }
  prove every setting, cell in row {
    if cell.index() is some(index) { index < rules.sizes[setting] }
  } by {
    if cell.index() is some(index) { prove holds_value(row, Value { setting, index }) }
  }
}
