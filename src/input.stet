// What the readers of the curator's four files share.
import csv
import unicode

pub data Mistake { line: Int, problem: Text }

// A reader goes on past a mistake where it can, so that they can all be mended in one sitting.
pub data Mistakes { list: List<Mistake> }

pub fn refuse_any(mistakes: [Mistake]) {
  if not mistakes.is_empty() {
    fail Mistakes { list: mistakes.sorted_by(each => each.line) }
  }
}

// Trims the text, and leaves one space between words.
pub fn tidy(text: Str) -> Text { unicode.words(text).join(" ") }

// Two names are the same if they differ only in case and spacing.
pub fn name_key(name: Str) -> Text { unicode.name_key(tidy(name)) }

// Splits a list of names, and drops the empty ones.
pub fn split_names(text: Str, separator: Ascii) -> List<Text> {
  text.split(separator).map(name => tidy(name)).filter(name => not name.is_empty())
}

pub data Row { line: Int, cells: List<Text>, may_hide_rows: Bool = false }

// Returns the tidied cells of the named columns, in that order, for each row that isn't blank.
pub fn read_sheet(text: Str, columns: [Str]) -> List<Row> {
  read_rows(text, columns) catch csv.ParseError(e) {
    fail Mistakes { list: [Mistake { line: e.line, problem: "{e.kind.message()}" }] }
  }
}

const separators: List<csv.Separator> = [',', ';', '\t', '|']

fn read_rows(text: Str, columns: [Str]) -> List<Row> {
  // Cells and titles have commas and semicolons of their own, so only these names are a safe guide.
  separator =
    separators.min_by(each => count_missing(text, each, columns)) else panic("there are separators")
  var reader = csv.reader(text, separator)
  names = read_header(edit reader)
  positions = find_columns(names, columns, reader.line)

  var rows = List<Row>(), mistakes = List<Mistake>()
  while next_filled_row(edit reader) {
    line = reader.line
    if reader.row.size != names.size {
      mistakes.push(Mistake { line, problem: "{csv.ErrorKind.wrong_cell_count.message()}" })
    } else if has_swallowed_row(reader.row, separator) {
      problem = "a lone quote, such as a ditto mark, joins this row to the next"
      mistakes.push(Mistake { line, problem })
    } else {
      cells = positions.map(at => tidy(reader.row[at]))
      rows.push(Row { line, cells, may_hide_rows: looks_like_several_rows(reader.row, separator) })
    }
  }

  refuse_any(mistakes)
  rows
}

// How many of the columns the header lacks, if it's split at this separator.
fn count_missing(text: Str, separator: csv.Separator, columns: [Str]) -> Int {
  var reader = csv.reader(text, separator)
  names = read_header(edit reader) catch csv.ParseError(_) { return columns.size }
  columns.count(column => not names.any(name => name == column))
}

fn read_header(edit reader: csv.Reader) -> List<Text> {
  if next_filled_row(edit reader) { reader.row.map(name => name_key(name)) } else { [] }
}

fn next_filled_row(edit reader: csv.Reader) -> Bool {
  while reader.next() {
    if reader.row.any(cell => not unicode.trim(cell).is_empty()) { return true }
  }

  false
}

fn find_columns(names: [Text], columns: [Str], line: Int) -> List<Int> {
  var positions = List<Int>(), mistakes = List<Mistake>()
  for column in columns {
    match List.filled_by(names.size, at => at).filter(at => names[at] == column) {
      [position] => positions.push(position)
      [] => mistakes.push(Mistake { line, problem: "there's no column named \"{column}\"" })
      else => mistakes.push(Mistake { line, problem: "several columns are named \"{column}\"" })
    }
  }

  refuse_any(mistakes)
  positions
}

// A ditto mark and another quote in its column are valid CSV, for one quoted cell that holds all
// that's between them. That cell begins with the tail of one row, and ends with the head of
// another.
fn has_swallowed_row(row: [Text], separator: Ascii) -> Bool {
  for column, cell in row {
    (_, some(last_line)) = cell.cut_last('\n') else continue
    tail = cell.cut('\n').0.split(separator).list()
    head = last_line.split(separator).list()
    lone_quotes = [tail[0], head[head.size - 1]].count(beside => unicode.trim(beside).is_empty())
    if lone_quotes > 0 and tail.size >= row.size - column and head.size > column { return true }

    // Two lone quotes are sign enough, even if one of their rows is short.
    if lone_quotes == 2 and (tail.size > 1 or head.size > 1) { return true }
  }

  false
}

// Whether two of the row's lines each have enough separators to be a row. It could still be one
// long cell, so this is only a hint. The row has all of the header's columns.
fn looks_like_several_rows(row: [Text], separator: Ascii) -> Bool {
  if not row.any(cell => cell.has('\n')) { return false }
  mark = "{Char(separator)}"
  row.join(mark).lines().count(line => line.count(mark) >= row.size - 1) >= 2
}

// Returns each line that isn't blank or a comment, with its number. A lone CR ends a line too.
pub fn content_lines(text: Str) -> List<(Int, Str)> {
  var lines = List<(Int, Str)>()
  for index, line in text.lines().flat_map(each => each.split('\r').list()) {
    content = unicode.trim(line)
    if not content.is_empty() and not content.starts_with("#") { lines.push((index + 1, line)) }
  }

  lines
}
