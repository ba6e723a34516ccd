import ./fixtures { collection_of, rows_of }

test "an unresolved name is listed once, with each specimen that has it" {
  collection = collection_of("1,Glance; Quartz,\n2,Mud; MUD,\n3,mud,\n4,Mud,")
  expect rows_of(names(collection, 2)) == [
    "Mud 3 not in the reference list; see 2, 3, …",
    "Glance 1 ambiguous: Galena, Sphalerite; see 1",
  ]
}

test "a locality is listed if any part of it isn't matched" {
  collection = collection_of("1,,Mars\n2,,\"Lima, Peru\"\n3,,Peru\n4,,")
  expect rows_of(localities(collection, 9)) == [
    "Lima, Peru 1 matched only as far as Peru, America; see 2",
    "Mars 1 not in the list of places; see 1",
  ]
}

test "blank cells and shared numbers are listed" {
  collection = collection_of("1,,Peru\n2,Gold,\n3,Gold,Peru\n3,Quartz,Spain\n4,Gold,Peru")
  expect rows_of(entries(collection)) == [
    "No mineral is named 1 1",
    "No locality is given 1 2",
    "Several rows have one number 1 3",
    "Its rows disagree on the place 1 3",
  ]
}

test "a cell that may hide other rows is read as one cell, and its specimen is listed" {
  rows = "1,Quartz,Peru,\"Big one\n2,Gold,Peru,small\n3,Galena,Peru,3\""
  collection = collection_of(rows, header: "number,minerals,locality,size")
  expect collection.specimens.size == 1
  expect rows_of(entries(collection)) == ["A cell may hide other rows 1 1"]
}

test "a catalog's control characters never reach the terminal" {
  expect not names(collection_of("\u{1b}[1,\u{1b}[2J,"), 9).has('\u{1b}')
}

test "one long locality doesn't widen every row" {
  collection = collection_of("1,,{"long story ".repeat(900)}\n2,,Mars")
  expect localities(collection, 9).lines().all(line => line.size < 160)
}

test "a doubtful part is listed as it's written, and stars what it could be" {
  collection =
    collection_of("1,Pyrite or Glance on Quartz,\n2,Mud?; Gold; Gold?,", reads_labels: true)
  expect rows_of(names(collection, 2)) == [
    "Gold? 1 doubtful: Gold; see 2",
    "Mud? 1 doubtful; see 2",
    "Pyrite or Glance 1 doubtful: Galena, Sphalerite, …; see 1",
  ]

  expect collection.listed.map(id => collection.hedged_name(id))
    == ["Galena*", "Gold", "Pyrite*", "Quartz", "Sphalerite*"]
}

test "a wording has a row for each reason that it's unresolved" {
  rows = "1,Glance,\n2,Gold after Mud & glance,\n3,Glance; after Mud & Glance,"
  expect rows_of(names(collection_of(rows, reads_labels: true), 2)) == [
    "Glance 2 ambiguous: Galena, Sphalerite; see 1, 3",
    "glance 2 doubtful: Galena, Sphalerite; see 2, 3",
  ]
}

const titles: List<Text> = ["notes", "number", "minerals", "locality", "size"]

// The numbers of the specimens that are listed as perhaps hiding rows.
fn suspects_in(collection: Collection) -> Text {
  listing = rows_of(entries(collection)).join(" ").cut_text("A cell may hide other rows ").1
  (listing else "").cut(' ').1 else ""
}

type Position = Int where 0 <= it < 5

test "rows that a stray quote swallows are never lost silently" (
  opens: (Position, Position),
  closes: (Position, Position),
) {
  if opens.0 == closes.0 { return }  // Quotes in one row can't hide another.

  var cells = List.filled_by(5, row => List.filled(titles.size, "x{row}"))
  cells[opens.0][opens.1] = "\"Big one"
  for column in [opens.1, closes.1] {
    var damaged = copy cells
    damaged[closes.0][column] = "3\""
    for separator in [",", ";", "\t", "|"] {
      rows = damaged.map(row => row.join(separator)).join("\n")
      collection = collection_of(rows, header: titles.join(separator)) catch _ { continue }
      expect collection.specimens.size == 5 or suspects_in(collection) != ""
    }
  }
}

// A cell is given by how many separators each of its lines has.
type Cell = List<Position> where 1 <= it.size <= 3
type Number = Int where 1 <= it <= 3
data Row { notes: Cell, number: Number, locality: Cell, size: Cell }
type Rows = List<Row> where it.size <= 4

// Each line has the other separators too, which mustn't be counted.
fn Row.written(self, separator: Str, ending: Str) -> Text {
  filler = "x,,,,;;;;\t\t\t\t||||x".replace(separator, "")
  [notes, locality, size] = [@notes, @locality, @size].map(cell => {
    "\"{cell.map(count => filler + "{separator}x".repeat(count)).join(ending)}\""
  }) else panic("there are three cells")

  [notes, "{@number}", "Gold", locality, size].join(separator)
}

test "a specimen is listed just if two lines of one of its rows could be rows" (rows: Rows) {
  for separator in [",", ";", "\t", "|"] {
    for ending in ["\n", "\r\n"] {
      header = titles.join(separator)
      suspects = rows.filter(row => {
        lines = row.written(separator, ending).lines().map(line => line.count(separator))
        lines.count(separators => separators >= header.count(separator)) >= 2
      })

      text = rows.map(row => row.written(separator, ending)).join(ending)
      expect suspects_in(collection_of(text, header: header))
        == Set.of(rows.map(row => row.number))
          .keys()
          .filter(number => suspects.any(row => row.number == number))
          .map(number => "{number}")
          .join(", ")
    }
  }
}
