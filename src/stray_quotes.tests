import ./collection { Collection }
import ./fixtures { collection_of, rows_of }
import ./input { Mistake, Mistakes, Row, read_sheet }
import ./unresolved

// These tests are of `must_refuse`, which makes a row a mistake.

test "a row that ditto marks would swallow is refused" {
  text = each("a,b,c\n1,x,\"\n2,y,\"\n3,z,", "a,b,c\n1,\",x\n2,\",y", "a,b,c\n\",1,x\n\",2,y")
  expect read_sheet(text.replace(",", each(",", ";", "\t")).replace("\n", each("\n", "\r\n")), [
    "a",
  ]) fails Mistakes {
    list: [
      Mistake {
        line: 2,
        problem: "a lone quote, such as a ditto mark, joins this row to the next",
      },
    ],
  }
}

test "a cell may still have several lines, or a quoted ditto mark" {
  notes = each("one, two,\nthree, four", "\nsee the label\n", `""`, ", ,")
  expect read_sheet("a,b,c\n1,x,\"{notes}\"\n2,y,", ["a"]).map(row => row.cells) == [["1"], ["2"]]
}

test "a ditto mark that pairs with any other quote is refused" {
  rows =
    each("1,x,\" \n2,y,\"", "1,x,\"\n2,y,3\"", "1,\"; x,z\n2,\",z", "1,x,\"p, q\n2,y,z\n3,y,\"")
  expect read_sheet("a,b,c\n{rows}", ["a"]) fails Mistakes { list: [Mistake { line: 2, .. }] }
}

test "a cell that begins and ends with a line break isn't a ditto mark" {
  expect read_sheet("a,b,c\n1,x,\"\nCornwall, England, Europe\n\"", ["c"])
    == [Row { line: 2, cells: ["Cornwall, England, Europe"], may_hide_rows: true }]
}

type Few = Int where 0 <= it <= 3

test "no row is lost to a ditto mark, in any column" (before: Few, after: Few, between: Few) {
  separator = each(",", ";", "\t")
  if before + after == 0 { return }  // Each of the curator's sheets has several columns.

  header = List.filled_by(before + after + 1, at => "c{at}").join(separator) + "\n"
  left = "x{separator}".repeat(before)
  right = "{separator}x".repeat(after) + "\n"
  others = "{left}x{right}".repeat(between)
  for ditto in [`"`, `" `, ` "`] {
    for other in [`"`, `" `, ` "`, `3"`, `"Peru`, `" and gold`] {
      for (upper, lower) in [(ditto, other), (other, ditto)] {
        for ending in ["\n", "\r\n"] {
          text = "{header}{left}{upper}{right}{others}{left}{lower}{right}".replace("\n", ending)
          loses_rows = (read_sheet(text, ["c0"]).size != between + 2) catch _ { false }
          expect not loses_rows
        }
      }
    }
  }

  // The same sheet is read in full if the quotes are around one cell's lines.
  for cell in ["one\ntwo", "\none, two, three\n", "one,\ntwo"] {
    expect read_sheet("{header}{left}\"{cell}\"{right}{others}", ["c0"]).size == between + 1
  }
}

// The second ditto mark's row is short.
expect read_sheet("a,b,c\n1,x,\"\n2,y,z\n3,\"", ["a"]) fails Mistakes { .. }

// The rest are of `may_hide_rows`, which only gives a hint.

test "a cell that may hide other rows is read as one cell, and its specimen is listed" {
  rows = "1,Quartz,Peru,\"Big one\n2,Gold,Peru,small\n3,Galena,Peru,3\""
  collection = collection_of(rows, header: "number,minerals,locality,size")
  expect collection.specimens.size == 1
  expect rows_of(unresolved.entries(collection)) == ["A cell may hide other rows 1 1"]
}

const titles: List<Text> = ["notes", "number", "minerals", "locality", "size"]

// The numbers of the specimens that are listed as perhaps hiding rows.
fn suspects_in(collection: Collection) -> Text {
  listing =
    rows_of(unresolved.entries(collection)).join(" ").cut_text("A cell may hide other rows ").1
  (listing else "").cut(' ').1 else ""
}

type Position = Int where 0 <= it < 5

test "rows that a stray quote swallows are never lost silently" (
  opens: (Position, Position),
  closes: (Position, Position),
) {
  if opens.0 == closes.0 { return }  // Quotes in one row can't hide another.

  var cells = List.filled_by(5, row => List.filled(titles.size, "x{row}"))
  cells[opens.0][opens.1] = "\"Big one"
  for column in [opens.1, closes.1] {
    var damaged = copy cells
    damaged[closes.0][column] = "3\""
    for separator in [",", ";", "\t", "|"] {
      rows = damaged.map(row => row.join(separator)).join("\n")
      collection = collection_of(rows, header: titles.join(separator)) catch _ { continue }
      expect collection.specimens.size == 5 or suspects_in(collection) != ""
    }
  }
}

// A cell is given by how many separators each of its lines has.
type Cell = List<Position> where 1 <= it.size <= 3
type Number = Int where 1 <= it <= 3
data CatalogRow { notes: Cell, number: Number, locality: Cell, size: Cell }
type CatalogRows = List<CatalogRow> where it.size <= 4

// Each line has the other separators too, which mustn't be counted.
fn CatalogRow.written(self, separator: Str, ending: Str) -> Text {
  filler = "x,,,,;;;;\t\t\t\t||||x".replace(separator, "")
  [notes, locality, size] = [@notes, @locality, @size].map(cell => {
    "\"{cell.map(count => filler + "{separator}x".repeat(count)).join(ending)}\""
  }) else panic("there are three cells")

  [notes, "{@number}", "Gold", locality, size].join(separator)
}

test "a specimen is listed just if two lines of one of its rows could be rows" (rows: CatalogRows) {
  for separator in [",", ";", "\t", "|"] {
    for ending in ["\n", "\r\n"] {
      header = titles.join(separator)
      suspects = rows.filter(row => {
        lines = row.written(separator, ending).lines().map(line => line.count(separator))
        lines.count(separators => separators >= header.count(separator)) >= 2
      })

      text = rows.map(row => row.written(separator, ending)).join(ending)
      expect suspects_in(collection_of(text, header: header))
        == Set.of(rows.map(row => row.number))
          .keys()
          .filter(number => suspects.any(row => row.number == number))
          .map(number => "{number}")
          .join(", ")
    }
  }
}
