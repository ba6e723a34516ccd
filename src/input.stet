// What the readers of the curator's four files share.
import csv
import unicode
import ./stray_quotes

pub data Mistake { line: Int, problem: Text }

// A reader goes on past a mistake where it can, so that they can all be mended in one sitting.
pub data Mistakes { list: List<Mistake> }

pub fn refuse_any(mistakes: [Mistake]) {
  if not mistakes.is_empty() {
    fail Mistakes { list: mistakes.sorted_by(each => each.line) }
  }
}

// Trims the text, and leaves one space between words.
pub fn tidy(text: Str) -> Text { unicode.words(text).join(" ") }

// Two names are the same if they differ only in case and spacing.
pub fn name_key(name: Str) -> Text { unicode.name_key(tidy(name)) }

// Splits a list of names, and drops the empty ones.
pub fn split_names(text: Str, separator: Ascii) -> List<Text> {
  text.split(separator).map(name => tidy(name)).filter(name => not name.is_empty())
}

pub data Row { line: Int, cells: List<Text>, may_hide_rows: Bool = false }

// Returns the tidied cells of the named columns, in that order, for each row that isn't blank.
pub fn read_sheet(text: Str, columns: [Str]) -> List<Row> {
  read_rows(text, columns) catch csv.ParseError(e) {
    fail Mistakes { list: [Mistake { line: e.line, problem: "{e.kind.message()}" }] }
  }
}

const separators: List<csv.Separator> = [',', ';', '\t', '|']

fn read_rows(text: Str, columns: [Str]) -> List<Row> {
  // Cells and titles have commas and semicolons of their own, so only these names are a safe guide.
  separator =
    separators.min_by(each => count_missing(text, each, columns)) else panic("there are separators")
  var reader = csv.reader(text, separator)
  names = read_header(edit reader)
  positions = find_columns(names, columns, reader.line)

  var rows = List<Row>(), mistakes = List<Mistake>()
  while next_filled_row(edit reader) {
    line = reader.line
    if reader.row.size != names.size {
      mistakes.push(Mistake { line, problem: "{csv.ErrorKind.wrong_cell_count.message()}" })
    } else if stray_quotes.must_refuse(reader.row, separator) {
      problem = "a lone quote, such as a ditto mark, joins this row to the next"
      mistakes.push(Mistake { line, problem })
    } else {
      cells = positions.map(at => tidy(reader.row[at]))
      may_hide_rows = stray_quotes.may_hide_rows(reader.row, separator)
      rows.push(Row { line, cells, may_hide_rows })
    }
  }

  refuse_any(mistakes)
  rows
}

// How many of the columns the header lacks, if it's split at this separator.
fn count_missing(text: Str, separator: csv.Separator, columns: [Str]) -> Int {
  var reader = csv.reader(text, separator)
  names = read_header(edit reader) catch csv.ParseError(_) { return columns.size }
  columns.count(column => not names.any(name => name == column))
}

fn read_header(edit reader: csv.Reader) -> List<Text> {
  if next_filled_row(edit reader) { reader.row.map(name => name_key(name)) } else { [] }
}

fn next_filled_row(edit reader: csv.Reader) -> Bool {
  while reader.next() {
    if reader.row.any(cell => not unicode.trim(cell).is_empty()) { return true }
  }

  false
}

fn find_columns(names: [Text], columns: [Str], line: Int) -> List<Int> {
  var positions = List<Int>(), mistakes = List<Mistake>()
  for column in columns {
    match List.filled_by(names.size, at => at).filter(at => names[at] == column) {
      [position] => positions.push(position)
      [] => mistakes.push(Mistake { line, problem: "there's no column named \"{column}\"" })
      else => mistakes.push(Mistake { line, problem: "several columns are named \"{column}\"" })
    }
  }

  refuse_any(mistakes)
  positions
}

// Returns each line that isn't blank or a comment, with its number. A lone CR ends a line too.
pub fn content_lines(text: Str) -> List<(Int, Str)> {
  var lines = List<(Int, Str)>()
  for index, line in text.lines().flat_map(each => each.split('\r').list()) {
    content = unicode.trim(line)
    if not content.is_empty() and not content.starts_with("#") { lines.push((index + 1, line)) }
  }

  lines
}
