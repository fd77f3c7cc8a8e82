// How large a table can be, and the reasons for refusing one.

pub const max_rows = 5000
pub const max_columns = 60
pub const max_bytes = 2_000_000

pub type Unreadable =
  | no_rows
  | too_large
  | too_many_rows(count: Int)
  | too_many_columns(count: Int)
  | long_line(line: Int)
  | bad_line(line: Int, reason: Text)

pub fn Unreadable.message(self) -> Text {
  match self {
    :no_rows => "A table needs a line of column names, and at least one row under it."
    :too_large =>
      "That's more than {max_bytes / 1_000_000} MB. Leave out the columns you don't need."
    :too_many_rows(count) =>
      "That's {count.with_commas()} rows, and the stage has room for {max_rows.with_commas()}."
    :too_many_columns(count) => "That's {count} columns, and the most is {max_columns}."
    :long_line(line) => "Line {line} has more cells than there are column names."
    :bad_line(line, reason) => "Line {line} can't be read: {reason}."
  }
}

pub fn check_bytes(bytes: Int) fails Unreadable {
  if bytes > max_bytes { fail Unreadable.too_large }
}

pub fn check_shape(row_count: Size, column_count: Size) fails Unreadable {
  claim if succeeds { row_count > 0 }

  if row_count == 0 { fail Unreadable.no_rows }
  if row_count > max_rows { fail Unreadable.too_many_rows(row_count) }
  if column_count > max_columns { fail Unreadable.too_many_columns(column_count) }
}
