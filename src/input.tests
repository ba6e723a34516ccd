test "columns are found by name, whatever the separator" {
  separator = each(",", ";", "\t")
  text = "\u{feff}Notes| B |a\r\nx|\"1, 2;  3\"|one\r\n||\r\n\r\ny|4|two\r\n"
  expect read_sheet(text.replace("|", separator), ["a", "b"])
    == [Row { line: 2, cells: ["one", "1, 2; 3"] }, Row { line: 5, cells: ["two", "4"] }]
}

test "a missing column is named" {
  expect read_sheet(each("", "a\n1\n"), ["b"]) fails Mistakes {
    list: [Mistake { line: 1, problem: `there's no column named "b"` }],
  }
}

test "a row with a stray comma is refused, and not cut short" {
  expect read_sheet("a,b\n1,2\n3,Redruth, Cornwall\n", ["a", "b"]) fails Mistakes {
    list: [Mistake { line: 3, .. }],
  }
}

expect name_key(" Rock \u{a0}CRYSTAL") == name_key("rock crystal")
expect name_key("Lo\u{308}llingite") == name_key("LÖLLINGITE")
expect split_names("a; ;b c ;", ';') == ["a", "b c"]
expect content_lines("\u{feff}a\r\n \n  # note\n b") == [(1, "a"), (4, " b")]
