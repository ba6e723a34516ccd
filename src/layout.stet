// Lays out the report's sections as plain text.
import unicode { Align }

const bar_width = 20

pub data Column { title: Text, align: Align }

pub fn words(title: Str) -> Column { Column { title, align: :left } }

pub fn numbers(title: Str) -> Column { Column { title, align: :right } }

pub fn section(title: Str, body: Str) -> Text { "{title}\n{"=".repeat(title.size)}\n{body}" }

pub fn table_of(columns: [Column], rows: [List<Text>]) -> Text {
  if rows.is_empty() { return "None.\n" }
  titles = columns.map(column => column.title)
  unicode.format_table([titles] + rows, columns.map(column => column.align))
}

pub fn totals(rows: [(Str, Int)]) -> Text {
  unicode.format_table(rows.map(((label, total)) => [label, total.with_commas()]), [:left, :right])
}

// A zero is a dot, so that the empty parts of a table stand out.
pub fn count(number: Int) -> Text {
  if number == 0 { "." } else { number.with_commas() }
}

// Only the whole is shown as 100%, and only nothing as 0%.
pub fn percent(part: Int, whole: Int) -> Text {
  if whole == 0 { return "" }
  rounded_down = part * 100 / whole
  if part > 0 and rounded_down == 0 { "<1%" } else { "{rounded_down}%" }
}

pub fn bar(part: Int, whole: Int) -> Text {
  if whole == 0 {
    ""
  } else {
    "#".repeat((part * bar_width).ceil_div(whole)).pad_end(bar_width, '-')
  }
}

test percent {
  0, 0     => ""
  0, 5     => "0%"
  1, 500   => "<1%"
  499, 500 => "99%"
  5, 5     => "100%"
}
