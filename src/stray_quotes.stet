// Two checks for stray quotes that have made one CSV cell of several rows. `must_refuse` makes the
// row a mistake, in either CSV file. `may_hide_rows` only gets a specimen listed in the report.

import unicode

// Whether the row shows the signs of a ditto mark. That and another quote in its column are valid
// CSV, for one quoted cell that holds all that's between them. The cell begins with the tail of one
// row, and ends with the head of another.
pub fn must_refuse(row: [Text], separator: Ascii) -> Bool {
  for column, cell in row {
    (_, some(last_line)) = cell.cut_last('\n') else continue
    tail = cell.cut('\n').0.split(separator).list()
    head = last_line.split(separator).list()
    lone_quotes = [tail[0], head[head.size - 1]].count(beside => unicode.trim(beside).is_empty())
    if lone_quotes > 0 and tail.size >= row.size - column and head.size > column { return true }

    // Two lone quotes are sign enough, even if one of their rows is short.
    if lone_quotes == 2 and (tail.size > 1 or head.size > 1) { return true }
  }

  false
}

// Whether two of the row's lines each have enough separators to be a row. It could still be one
// long cell, so this is only a hint. The row has all of the header's columns.
pub fn may_hide_rows(row: [Text], separator: Ascii) -> Bool {
  if not row.any(cell => cell.has('\n')) { return false }
  mark = "{Char(separator)}"
  row.join(mark).lines().count(line => line.count(mark) >= row.size - 1) >= 2
}
