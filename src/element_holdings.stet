// The report's holdings by element, with the optional elements kept apart from the required ones.
import ./collection { Collection }
import ./elements { Element }
import ./layout { count, numbers, words }
import ./reference { SpeciesId }
import ./tally

pub fn by_element(collection: Collection) -> Text {
  required = element_table(collection, id => collection.required_elements(id))
  optional = element_table(collection, id => collection.optional_elements(id))
  note = "The formulas of these species allow the element, but a specimen may have none of it.\n"
  [
    layout.section("Required elements", required),
    layout.section("Optional elements", optional + note),
  ].join("\n")
}

fn element_table(collection: Collection, elements_of: pure fn(SpeciesId) -> List<Element>) -> Text {
  listed = tally.count(collection.listed, elements_of)
  held = tally.count(collection.held, elements_of)
  specimens = tally.count(collection.specimens, each => each.species.flat_map(elements_of))

  rows: List<List<Text>> = held.keys()
    .sorted_by(element => (-specimens.of(element), element))
    .map(element => [
      elements.symbol(element),
      count(specimens.of(element)),
      count(held.of(element)),
      count(listed.of(element)),
    ])

  columns = [words("Element"), numbers("Specimens"), numbers("Species held"), numbers("Listed")]
  layout.table_of(columns, rows)
}
