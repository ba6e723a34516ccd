// The report's totals, and its holdings by class and by species.
import ./class_headings { Headings }
import ./collection { Collection }
import ./layout { count, numbers, words }
import ./tally

pub fn overview(collection: Collection) -> Text {
  specimens = collection.specimens
  rows: List<(Str, Int)> = [
    ("Specimens", specimens.size),
    ("  with one species", specimens.count(each => each.species.size == 1)),
    ("  with several species", specimens.count(each => each.species.size > 1)),
    ("  with no resolved species", specimens.count(each => each.species.is_empty())),
    ("Specimens with an unresolved name", specimens.count(each => each.has_unresolved_name())),
    ("Species listed", collection.listed.size),
    ("  held", collection.held.size),
    ("  held in a sole example", collection.held.count(id => collection.by_species.of(id) == 1)),
  ]

  layout.section("Mineral collection profile", layout.totals(rows))
}

pub fn by_class(collection: Collection, headings: Headings) -> Text {
  listed = tally.count(collection.listed, id => [headings.for_class(collection.class_of[id])])
  held = tally.count(collection.held, id => [headings.for_class(collection.class_of[id])])

  var rows = List<List<Text>>()
  for heading in headings.all {
    if heading == :own(collection.classes.unclassified()) and listed.of(heading) == 0 { continue }
    rows.push([
      heading.title(collection),
      count(headings.specimens_under(heading, collection)),
      count(held.of(heading)),
      count(listed.of(heading)),
      layout.percent(held.of(heading), listed.of(heading)),
      layout.bar(held.of(heading), listed.of(heading)),
    ])
  }

  columns = [
    words("Class"),
    numbers("Specimens"),
    numbers("Species held"),
    numbers("Listed"),
    numbers("Coverage"),
    words(""),
  ]
  var note = "A specimen counts once in each class that it has a species of.\n"
  others = headings.joined.map(class => collection.classes.names[class])
  if not others.is_empty() { note.add("Other classes: {others.join(", ")}\n") }
  layout.section("Holdings by class", layout.table_of(columns, rows) + note)
}

pub fn by_species(collection: Collection) -> Text {
  rows: List<List<Text>> = collection.held.map(id => [
    collection.species_name(id),
    count(collection.by_species.of(id)),
    collection.class_name(id),
    collection.reference.species[id].chemistry?.written else "",
  ])

  columns = [words("Species"), numbers("Specimens"), words("Class"), words("Formula")]
  layout.section("Holdings by species", layout.table_of(columns, rows))
}
