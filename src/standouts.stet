// The report's sections on where the collection is rich, where it repeats itself, and where it
// rests on one specimen. A tie in a ranking is in the order of the alphabet or the outline.
import text_search
import ./catalog { Specimen }
import ./collection { Collection }
import ./layout { count, numbers, words }
import ./reference { SpeciesId }
import ./tally

pub fn richest_places(collection: Collection, top: Int) -> Text {
  species = tally.count(collection.finds.keys(), ((place, _)) => [place])
  specimens = tally.count(collection.specimens, specimen => {
    if specimen.origin is :place(place) { [place] } else { [] }
  })

  ranked = species.keys().sorted_by(place => (-species.of(place), place))
  columns = [words("Place"), numbers("Species"), numbers("Specimens")]
  layout.section("Richest places", layout.ranking(columns, ranked, top, place => [
    collection.places.full_name(place),
    count(species.of(place)),
    count(specimens.of(place)),
  ]))
}

pub fn most_repeated(collection: Collection, top: Int) -> Text {
  places = tally.count(collection.finds.keys(), ((_, id)) => [id])
  ranked = collection.listed
    .filter(id => collection.by_species.of(id) > 1)
    .sorted_by(id => -collection.by_species.of(id))
  columns = [words("Species"), numbers("Specimens"), numbers("Share"), numbers("Places")]
  layout.section("Most repeated species", layout.ranking(columns, ranked, top, id => [
    collection.species_name(id),
    count(collection.by_species.of(id)),
    layout.percent(collection.by_species.of(id), collection.specimens.size),
    count(places.of(id)),
  ]))
}

pub fn repeats_from_one_place(collection: Collection, top: Int) -> Text {
  finds = collection.finds
  ranked = finds.keys()
    .filter(find => finds.of(find) > 1)
    .sorted_by(
      ((place, id)) => (
        -finds.of((place, id)),
        text_search.fold(collection.species_name(id)),
        id,
        place,
      )
    )
  columns = [words("Species"), numbers("Specimens"), words("Place")]
  layout.section("Repeats from one place", layout.ranking(columns, ranked, top, ((place, id)) => [
    collection.species_name(id),
    count(finds.of((place, id))),
    collection.places.full_name(place),
  ]))
}

pub fn sole_examples(collection: Collection) -> Text {
  var bearers = Map<SpeciesId, Int>()
  for at, specimen in collection.specimens {
    for id in specimen.species { bearers[id] = at }
  }

  sole = collection.listed.filter(id => collection.by_species.of(id) == 1)
  rows: List<List<Text>> = sole.map(id => {
    specimen = collection.specimens[bearers[id]]
    [collection.hedged_name(id), specimen.number, locality_of(specimen)]
  })

  columns = [words("Species"), words("Specimen"), words("Locality as cataloged")]
  note = if sole.any(id => collection.may_be_hidden(id)) {
    "* An ambiguous name on another specimen could be this species too.\n"
  } else {
    ""
  }

  layout.section("Sole examples", layout.table_of(columns, rows) + note)
}

// Only the first is shown, since a number such as "s.n." may be shared by thousands of rows.
fn locality_of(specimen: Specimen) -> Text {
  localities = specimen.record.localities
  if localities.is_empty() { return "" }
  first = localities.key_at(0)
  if localities.size == 1 { first } else { "{first} (and {count(localities.size - 1)} more)" }
}
