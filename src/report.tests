// Compares the printed report with a plain model, on generated catalogs. The model parses and
// resolves nothing: the two tables below say what each label and locality comes to.
import ./fixtures { collection_of, rows_of }

const outline = "Europe\n  England\n    Cornwall\n  Spain\nAmerica\n  Peru\n  Cornwall"

table Label | text: Str  | species: Str | problem: Str {
  quartz    | "Quartz"   | "Quartz"     | ""
  amethyst  | "amethyst" | "Quartz"     | ""
  galena    | "Galena"   | "Galena"     | ""
  pyrite    | "Pyrite"   | "Pyrite"     | ""
  glance    | "Glance"   | ""           | "ambiguous: Galena, Sphalerite"
  mud       | "Mud"      | ""           | "not in the reference list"
  blank     | " "        | ""           | ""
}

const two_cornwalls = "ambiguous: (Cornwall, England, Europe), (Cornwall, America)"

table Site | text: Str          | path: Str                  | problem: Str {
  nowhere  | ""                 | ""                         | ""
  commas   | " , "              | ""                         | ""
  europe   | "Europe"           | "Europe/"                  | ""
  england  | "England"          | "Europe/England/"          | ""
  cornwall | "Cornwall, Europe" | "Europe/England/Cornwall/" | ""
  spain    | "Spain"            | "Europe/Spain/"            | ""
  lima     | "Lima, Peru"       | "America/Peru/"            | "matched only as far as Peru, America"
  either   | "Cornwall"         | ""                         | two_cornwalls
  mars     | "Mars"             | ""                         | "not in the list of places"
}

type Number = Int where 1 <= it <= 4
type Labels = List<Label> where it.size <= 3
data Row { number: Number, labels: Labels, site: Site }
type Rows = List<Row> where it.size <= 8

// All that the rows with one number say.
data Item { number: Int, labels: List<Label>, sites: List<Site> }

fn items_in(rows: [Row]) -> List<Item> {
  Set.of(rows.map(row => row.number)).keys().map(number => {
    own = rows.filter(row => row.number == number)
    Item { number, labels: own.flat_map(row => row.labels), sites: own.map(row => row.site) }
  })
}

fn Item.species(self) -> Set<Text> {
  Set.of(@labels.map(label => "{label.species}").filter(name => name != ""))
}

fn Item.is_lost(self) -> Bool { @sites.any(site => site is :either | :mars) }

// It's empty if the specimen has no place.
fn Item.path(self) -> Str {
  if @is_lost() { return "" }
  @sites.first_where(site => @sites.all(other => site.path.starts_with(other.path)))?.path else ""
}

fn report_of(rows: [Row]) -> Text {
  lines = rows.map(row => {
    "{row.number},{row.labels.map(label => label.text).join(";")},\"{row.site.text}\"\n"
  })

  write(collection_of(lines.join(""), outline), 2, 9, none)
}

fn section_of(report: Str, title: Str) -> Text {
  found = report.split_text("\n\n").first_where(each => each.starts_with("{title}\n"))
  found else panic("the report has every section")
}

// Each row's first two cells, which are its heading and its number of specimens.
fn counts_in(report: Str, title: Str) -> List<Text> {
  rows_of(section_of(report, title).replace("(no ", "(no-"))
    .filter(row => not row.starts_with("A specimen counts"))
    .map(row => row.words().list()[..2].join(" "))
    .filter(row => not row.ends_with(" ."))
}

fn model_counts(items: [Item], headings: [Str], is_under: fn(Item, Str) -> Bool) -> List<Text> {
  headings
    .map(heading => "{heading} {items.count(item => is_under(item, heading))}")
    .filter(row => not row.ends_with(" 0"))
}

test "a specimen counts once in each total, however many rows and names it has" (rows: Rows) {
  report = report_of(rows)
  items = items_in(rows)
  expect report.lines()[2..7].map(line => (line.words().last() else "").to_int() else -1) == [
    items.size,
    items.count(item => item.species().size == 1),
    items.count(item => item.species().size > 1),
    items.count(item => item.species().size == 0),
    items.count(item => item.labels.any(label => label.problem != "")),
  ]

  expect counts_in(report, "Holdings by species")
    == model_counts(items, ["Galena", "Pyrite", "Quartz"], (item, name) => item.species().has(name))
  expect counts_in(report, "Holdings by class")
    == model_counts(items, ["Sulfides", "Oxides"], (item, class) => {
      item.species().any(name => (name == "Quartz") == (class == "Oxides"))
    })

  places = ["Europe", "England", "Spain", "America", "Peru", "(no-place)"]
  expect counts_in(report, "Holdings by region") == model_counts(items, places, (item, place) => {
    if place == "(no-place)" { item.path() == "" } else { item.path().contains(place) }
  })
}

// A long row goes on in the lines below, so a section is compared as one line.
fn body_of(report: Str, title: Str) -> Text { rows_of(section_of(report, title)).join(" ") }

data Listing { wording: Str, problem: Str, items: List<Item> }

fn numbers_of(items: [Item]) -> Text { items.map(item => "{item.number}").join(", ") }

fn model_listings(listings: [Listing]) -> Text {
  listings
    .filter(each => each.problem != "" and not each.items.is_empty())
    .sorted_by(each => (-each.items.size, each.wording))
    .map(each => "{each.wording} {each.items.size} {each.problem}; see {numbers_of(each.items)}")
    .join(" ")
}

test "all that can't be resolved is counted and listed, and nothing else is" (rows: Rows) {
  report = report_of(rows)
  items = items_in(rows)
  expect body_of(report, "Unresolved names") == model_listings(Label.all.map(label => Listing {
    wording: label.text,
    problem: label.problem,
    items: items.filter(item => item.labels.has(label)),
  }))

  expect body_of(report, "Unresolved localities") == model_listings(Site.all.map(site => Listing {
    wording: site.text,
    problem: site.problem,
    items: items.filter(item => item.sites.has(site)),
  }))

  unplaced = items.filter(item => item.path() == "" and not item.is_lost())
  oddities: List<(Str, List<Item>)> = [
    ("No mineral is named", items.filter(item => item.labels.all(label => label is :blank))),
    ("No locality is given", unplaced.filter(item => item.sites.all(site => site.path == ""))),
    ("Several rows have one number", items.filter(item => item.sites.size > 1)),
    (
      "Its rows disagree on the place",
      unplaced.filter(item => item.sites.any(site => site.path != "")),
    ),
  ]

  expect body_of(report, "Entries to check")
    == oddities
      .filter(((_, found)) => not found.is_empty())
      .map(((title, found)) => "{title} {found.size} {numbers_of(found)}")
      .join(" ")
}

test "--top shortens the examples, and hides no unresolved wording" {
  lines = List.filled_by(30, at => "{at},Mud{at},Mars{at}\n")
  report = write(collection_of(lines.join("")), 2, 1, none)
  expect rows_of(section_of(report, "Unresolved names")).size == 30
  expect rows_of(section_of(report, "Unresolved localities")).size == 30
}
