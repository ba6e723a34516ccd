test "columns are found by name, whatever the separator" {
  separator = each(",", ";", "\t")
  text = "\u{feff}Notes| B |a\r\nx|\"1, 2;  3\"|one\r\n||\r\n\r\ny|4|two\r\n"
  expect read_sheet(text.replace("|", separator), ["a", "b"])
    == [Row { line: 2, cells: ["one", "1, 2; 3"] }, Row { line: 5, cells: ["two", "4"] }]
}

test "a missing column is named" {
  expect read_sheet(each("", "a\n1\n"), ["b"]) fails Mistakes {
    list: [Mistake { line: 1, problem: `there's no column named "b"` }],
  }
}

test "a row with a stray comma is refused, and not cut short" {
  expect read_sheet("a,b\n1,2\n3,Redruth, Cornwall\n", ["a", "b"]) fails Mistakes {
    list: [Mistake { line: 3, .. }],
  }
}

expect name_key(" Rock \u{a0}CRYSTAL") == name_key("rock crystal")
expect name_key("Lo\u{308}llingite") == name_key("LÖLLINGITE")
expect name_key("TÜRKİYE") != name_key("Türkiye") and name_key("KIRKA") != name_key("Kırka")
expect split_names("a; ;b c ;", ';') == ["a", "b c"]
expect content_lines("\u{feff}a\r\n \n  # note\n b") == [(1, "a"), (4, " b")]

test "a column that isn't used doesn't get a sheet refused" {
  text =
    each("a;b;size (l, w, h, cm)\n1;2;3", "\"old\nnumber\";a;b\n0;1;2", "a,b,Notes,notes\n1,2,,")
  expect read_sheet(text, ["a", "b"]).map(row => row.cells) == [["1", "2"]]
}

table Title  | text: Str {
  blank      | ""
  plain      | "Notes"
  commas     | "size (l, w, h, d, cm)"
  semicolons | "donor; date; price; dealer; lot"
  two_lines  | "old\nnumber"
}

type Titles = List<Title> where it.size <= 3

test "other columns and blank lines change nothing" (before: Titles, after: Titles) {
  titles = before.map(title => title.text) + ["a", "b"] + after.map(title => title.text)
  for separator in [",", ";", "\t"] {
    header = titles.map(title => {
      if title.contains(separator) or title.has('\n') { "\"{title}\"" } else { "{title}" }
    })

    row = titles.map(title => if title is "a" | "b" { "{title}1" } else { "x" })
    for start in ["", "\u{feff}"] {
      for gap in ["", "\n", "  \n"] {
        text = "{start}{gap}{header.join(separator)}\n{gap}{row.join(separator)}\n{gap}"
        expect read_sheet(text, ["a", "b"]).map(each => each.cells) == [["a1", "b1"]]
      }
    }
  }
}

test "a column that's used can't be there twice" {
  expect read_sheet("\na,b,A\n1,2,3", ["a", "b"]) fails Mistakes {
    list: [Mistake { line: 2, problem: `several columns are named "a"` }],
  }
}

test "every row that's too short or too long is refused" {
  expect read_sheet("a,b\n1\n2,x\n3,x,y", ["a"]) fails Mistakes {
    list: [Mistake { line: 2, .. }, Mistake { line: 4, .. }],
  }
}

table Line | text: Str {
  blank    | " "
  comment  | "# note"
  content  | "  Cornwall"
}

test "each line is found, with its number, whatever ends the lines" (lines: List<Line>) {
  ending = each("\n", "\r\n", "\r")
  text = lines.map(line => line.text + ending).join("")
  numbers = List.filled_by(lines.size, at => at + 1).filter(number => lines[number - 1] is :content)
  expect content_lines(text) == numbers.map(number => (number, Line.content.text))
}
