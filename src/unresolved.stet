// The report's lists of what the curator has to settle herself, commonest first.
import ./catalog { Specimen }
import ./collection { Collection }
import ./input { name_key }
import ./labels { Part, Reading }
import ./layout { count, numbers, words }
import ./listings { Listing, is_listed }
import ./reference { SpeciesId }
import ./places { Location }

pub fn names(collection: Collection, top: Int) -> Text {
  queries = name_queries(collection)
  body = query_table(
    "Name",
    queries,
    collection,
    top,
    part => part.written,
    part => name_problem(collection, part.reading, top),
  )

  layout.section("Unresolved names", body)
}

// A wording that's doubtful on only some of its labels has a row for each reason.
fn row_key(part: Part) -> (Text, Bool) { (name_key(part.written), part.reading is :doubtful(_)) }

fn name_queries(collection: Collection) -> Map<(Text, Bool), Listing<Part>> {
  // Each part of a label gives a species, has been replaced, or is listed here with its specimen.
  claim every at, specimen in collection.specimens {
    every label in specimen.labels {
      every part in label.parts {
        part.reading is :named(:species(_)) | :replaced or is_listed(result, row_key(part), at)
      }
    }
  }

  listings.gather(
    collection.specimens,
    specimen => specimen.parts_where(part => part.is_unresolved()),
    part => row_key(part),
  )
}

fn name_problem(collection: Collection, reading: Reading, top: Int) -> Text {
  match reading {
    :named(:species(_)) | :replaced => panic("only an unresolved name has a query")
    :named(:unknown) => "not in the reference list"
    :named(:ambiguous([])) => "a group, with no species listed"
    :named(:ambiguous([only])) => "a group, which includes {collection.species_name(only)}"
    :named(:ambiguous(ids)) => "ambiguous: {first_species(collection, ids, top)}"
    :doubtful([]) => "doubtful"
    :doubtful(ids) => "doubtful: {first_species(collection, ids, top)}"
  }
}

fn first_species(collection: Collection, ids: [SpeciesId], top: Int) -> Text {
  layout.first_few(ids, top, id => collection.species_name(id))
}

pub fn localities(collection: Collection, top: Int) -> Text {
  queries = locality_queries(collection)
  body = query_table(
    "Locality",
    queries,
    collection,
    top,
    locality => locality,
    locality => locality_problem(collection, collection.places.locate(locality), top),
  )

  layout.section("Unresolved localities", body)
}

fn locality_queries(collection: Collection) -> Map<Text, Listing<Text>> {
  // Each locality is matched in full, is blank, or is listed with its specimen.
  claim every at, specimen in collection.specimens {
    every locality in specimen.record.localities {
      collection.places.locate(locality) is :at(_) | :unrecorded
        or is_listed(result, name_key(locality), at)
    }
  }

  listings.gather(
    collection.specimens,
    specimen => specimen.record.localities.keys().filter(locality => {
      collection.places.locate(locality) is not :at(_) | :unrecorded
    }),
    locality => name_key(locality),
  )
}

fn locality_problem(collection: Collection, location: Location, top: Int) -> Text {
  places = collection.places
  match location {
    :at(_) | :unrecorded => panic("a locality that matches has no query")
    :unknown => "not in the list of places"
    :within(place) => "matched only as far as {places.full_name(place)}"
    :ambiguous(ids) => "ambiguous: {layout.first_few(ids, top, id => "({places.full_name(id)})")}"
  }
}

fn query_table<K: Key, T: Copy + Owned>(
  title: Str,
  queries: Map<K, Listing<T>>,
  collection: Collection,
  top: Int,
  wording_of: fn(T) -> Text,
  problem_with: fn(T) -> Text,
) -> Text {
  rows: List<List<Text>> = listings.ranked(queries, wording_of).map(query => [
    wording_of(query.first),
    count(query.specimens.size),
    "{problem_with(query.first)}; see {query.first_numbers(collection.specimens, top)}",
  ])

  layout.table_of([words(title), numbers("Specimens"), words("Why")], rows)
}

table Oddity    | title: Str {
  no_mineral    | "No mineral is named"
  no_locality   | "No locality is given"
  several_rows  | "Several rows have one number"
  conflicting   | "Its rows disagree on the place"
  may_hide_rows | "A cell may hide other rows"
}

fn Oddity.applies_to(self, specimen: Specimen) -> Bool {
  match self {
    :no_mineral => specimen.record.names.is_empty()
    :no_locality => specimen.origin is :unrecorded
    :several_rows => specimen.record.rows > 1
    :conflicting => specimen.origin is :conflicting
    :may_hide_rows => specimen.record.may_hide_rows
  }
}

fn Oddity.numbers_in(self, specimens: [Specimen]) -> List<Text> {
  // A specimen whose cell may hide other rows is always listed.
  claim every specimen in specimens {
    if self is :may_hide_rows and specimen.record.may_hide_rows { result.has(specimen.number) }
  }

  specimens.filter_map(each => if @applies_to(each) { each.number } else { none })
}

// These are listed in full, since each one has to be looked up in the catalog.
pub fn entries(collection: Collection) -> Text {
  var rows = List<List<Text>>()
  for oddity in Oddity.all {
    found = oddity.numbers_in(collection.specimens)
    if not found.is_empty() {
      rows.push([oddity.title, count(found.size), found.join(", ")])
    }
  }

  columns = [words("Why"), numbers("Specimens"), words("Numbers")]
  layout.section("Entries to check", layout.table_of(columns, rows))
}
