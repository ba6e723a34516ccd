// Lays out the report's sections as plain text.
import unicode { Align }
import unicode/wrapping

const page_width = 120
const cell_width = 72
const bar_width = 20

pub data Column { title: Text, align: Align }

pub fn words(title: Str) -> Column { Column { title, align: :left } }

pub fn numbers(title: Str) -> Column { Column { title, align: :right } }

pub fn section(title: Str, body: Str) -> Text { "{title}\n{"=".repeat(title.size)}\n{body}" }

// A row whose first cell is indented by `level` steps, to show what it's inside.
pub data IndentedRow { level: Int, cells: List<Text> }

fn IndentedRow.indent(self) -> Text { "  ".repeat(@level) }

pub fn table_of(columns: [Column], rows: [List<Text>]) -> Text {
  align_columns(columns, rows.flat_map(row => wrap_row(row)))
}

// A row is wrapped before it's indented, so a name is wrapped alike at every level, and each of its
// lines shows that level.
pub fn indented_table(columns: [Column], rows: [IndentedRow]) -> Text {
  align_columns(columns, rows.flat_map(row => {
    var lines = wrap_row(row.cells)
    for edit line in lines { line[0].insert(0, row.indent()) }
    lines
  }))
}

fn align_columns(columns: [Column], take lines: List<List<Text>>) -> Text {
  if lines.is_empty() { return "None.\n" }
  lines.insert(0, columns.map(column => column.title))
  unicode.format_table(lines, columns.map(column => column.align))
}

// Returns the row's lines, since a long cell goes on below. The last column isn't padded, so only
// there can a long word, such as a formula, stay whole without widening every other row.
fn wrap_row(row: [Text]) -> List<List<Text>> {
  if row.all(cell => fits(cell)) { return [copy row] }

  last = row.size - 1
  cells = row[..last].map(cell => wrap_cutting_words(cell)) + [wrap_keeping_words(row[last])]
  height = cells.map(lines => lines.size).max() else panic("a row has a cell")
  List.filled_by(height, at => cells.map(lines => lines.get(at) else ""))
}

fn fits(cell: Str) -> Bool { unicode.display_width(cell) <= cell_width }

// Breaks a cell only at spaces, so a word that's too long sticks out.
fn wrap_keeping_words(cell: Str) -> List<Text> {
  if fits(cell) { return [cell] }
  wrapping.at_spaces(cell, F64(cell_width), word => F64(unicode.display_width(word)))
}

// Breaks a cell at spaces, and then inside any word that's too long.
fn wrap_cutting_words(cell: Str) -> List<Text> {
  wrap_keeping_words(cell).flat_map(line => cut_between_chars(line))
}

fn cut_between_chars(line: Str) -> List<Text> {
  var pieces: List<Text> = [""], room = cell_width
  for char in line.chars {
    width = unicode.display_width("{char}")
    if width > room {
      pieces.push("")
      room = cell_width
    }

    pieces[pieces.size - 1].push_char(char)
    room -= width
  }

  pieces
}

// Joins the first few of the items, and shows that there are more.
pub fn first_few<T>(items: [T], top: Int, name_of: fn(T) -> Text) -> Text {
  items.first_items(top).map(name_of).join(", ") + if items.size > top { ", …" } else { "" }
}

// Shows the first few of the items, and says how many are left out.
pub fn ranking<T>(columns: [Column], items: [T], top: Int, row_of: fn(T) -> List<Text>) -> Text {
  shown = items.first_items(top)
  rest = items.size - shown.size
  table_of(columns, shown.map(row_of)) + if rest > 0 { "… and {count(rest)} more\n" } else { "" }
}

// Splits a table that's too wide for the page into several, which all begin with its first column.
pub fn wide_table(columns: [Column], rows: [IndentedRow]) -> Text {
  if rows.is_empty() or columns.size < 2 { return table_of(columns, []) }

  var panels = List<List<Int>>(), room = 0
  for at in 1..columns.size {
    width = column_width(columns, rows, at) + 2
    if width > room {
      panels.push([0])
      room = page_width - column_width(columns, rows, 0)
    }

    panels[panels.size - 1].push(at)
    room -= width
  }

  panels.map(panel => panel_table(columns, rows, panel)).join("\n")
}

// A table of just the columns at these positions.
fn panel_table(columns: [Column], rows: [IndentedRow], panel: [Int]) -> Text {
  indented_table(
    panel.map(at => columns[at]),
    rows.map(row => IndentedRow { level: row.level, cells: panel.map(at => row.cells[at]) }),
  )
}

fn column_width(columns: [Column], rows: [IndentedRow], at: Int) -> Int {
  var width = unicode.display_width(columns[at].title)
  for row in rows {
    indent = if at == 0 { row.indent().size } else { 0 }
    width = max(width, indent + unicode.display_width(row.cells[at]))
  }

  width
}

pub fn totals(rows: [(Str, Int)]) -> Text {
  unicode.format_table(rows.map(((label, total)) => [label, total.with_commas()]), [:left, :right])
}

// A zero is a dot, so that the empty parts of a table stand out.
pub fn count(number: Int) -> Text {
  if number == 0 { "." } else { number.with_commas() }
}

// Only the whole is shown as 100%, and only nothing as 0%.
pub fn percent(part: Int, whole: Int) -> Text {
  if whole == 0 { return "" }
  rounded = (part * 200 + whole) / (whole * 2)
  if rounded == 0 and part > 0 { return "<1%" }
  if rounded == 100 and part < whole { return ">99%" }
  "{rounded}%"
}

pub fn bar(part: Int, whole: Int) -> Text {
  if whole == 0 {
    ""
  } else {
    "#".repeat((part * bar_width).ceil_div(whole)).pad_end(bar_width, '-')
  }
}

test percent {
  0, 0     => ""
  0, 5     => "0%"
  1, 500   => "<1%"
  499, 500 => ">99%"
  2, 3     => "67%"
  5, 5     => "100%"
}

test "a wide table is split, and keeps every column" {
  titles = ["a", "b", "c"].map(letter => letter.repeat(50))
  row = IndentedRow { level: 0, cells: ["x", "1", "2", "3"] }
  lines = wide_table([words("Name")] + titles.map(title => words(title)), [row])
  expect lines.lines().map(line => line.words().list().join(" "))
    == ["Name {titles[0]} {titles[1]}", "x 1 2", "", "Name {titles[2]}", "x 3"]
}

test "a long last cell goes on below" {
  word = "w".repeat(50)
  expect table_of([words("A"), words("B")], [["1", "{word} {word}"]])
    == "A  B\n1  {word}\n   {word}\n"
}

test "a long cell in any column keeps its text, and pads no other row much" (words_in_cell: u8) {
  word = each("é", "ore ", "石", "{"w".repeat(80)} ")
  for column in 0..3 {
    var row: List<Text> = ["", "", ""]
    row[column] = word.repeat(words_in_cell)
    lines = table_of([words("A"), words("B"), words("C")], [["1", "2", "3"], row])
      .lines()
      .map(line => "{line}")
    expect lines[1].size < 100
    expect lines[2..].join("").replace(" ", "") == row[column].replace(" ", "")
  }
}
