// The report's lists of what the curator has to settle herself, commonest first.
import ./catalog { Specimen }
import ./collection { Collection }
import ./input { name_key }
import ./layout { count, numbers, words }
import ./reference { Resolution }
import ./places { Location }

// One wording in the catalog, as it was first spelled, with the positions of its specimens.
data Query { wording: Text, reason: Text, specimens: List<Int> = [] }

pub fn names(collection: Collection, top: Int) -> Text {
  queries = find_queries(
    collection,
    specimen => specimen.record.names,
    name => {
      name_problem(collection, collection.reference.resolve(name), top)
    },
  )

  layout.section("Unresolved names", query_table("Name", queries, collection, top))
}

fn name_problem(collection: Collection, resolution: Resolution, top: Int) -> Text? {
  match resolution {
    :species(_) => none
    :unknown => "not in the reference list"
    :ambiguous([]) => "a group, with no species listed"
    :ambiguous([only]) => "a group, which includes {collection.species_name(only)}"
    :ambiguous(ids) => "ambiguous: {layout.first_few(ids, top, id => collection.species_name(id))}"
  }
}

pub fn localities(collection: Collection, top: Int) -> Text {
  queries = find_queries(
    collection,
    specimen => specimen.record.localities.keys(),
    locality => {
      locality_problem(collection, collection.places.locate(locality), top)
    },
  )

  layout.section("Unresolved localities", query_table("Locality", queries, collection, top))
}

fn locality_problem(collection: Collection, location: Location, top: Int) -> Text? {
  places = collection.places
  match location {
    :at(_) | :unrecorded => none
    :unknown => "not in the list of places"
    :within(place) => "matched only as far as {places.full_name(place)}"
    :ambiguous(ids) => "ambiguous: {layout.first_few(ids, top, id => "({places.full_name(id)})")}"
  }
}

fn find_queries(
  collection: Collection,
  wordings_of: fn(Specimen) -> List<Text>,
  problem_with: fn(Str) -> Text?,
) -> List<Query> {
  var queries = Map<Text, Query>()
  for at, specimen in collection.specimens {
    for wording in wordings_of(specimen) {
      reason = problem_with(wording) else continue
      edit query = queries.get_or_insert(name_key(wording), Query { wording, reason })
      if query.specimens.last() != at { query.specimens.push(at) }
    }
  }

  queries.values().sorted_by(query => (-query.specimens.size, query.wording[..]))
}

fn query_table(title: Str, queries: [Query], collection: Collection, top: Int) -> Text {
  rows: List<List<Text>> = queries.map(query => {
    found_on = layout.first_few(query.specimens, top, at => collection.specimens[at].number)
    [query.wording, count(query.specimens.size), "{query.reason}; see {found_on}"]
  })

  layout.table_of([words(title), numbers("Specimens"), words("Why")], rows)
}

table Oddity   | title: Str {
  no_mineral   | "No mineral is named"
  no_locality  | "No locality is given"
  several_rows | "Several rows have one number"
  conflicting  | "Its rows disagree on the place"
}

fn Oddity.applies_to(self, specimen: Specimen) -> Bool {
  match self {
    :no_mineral => specimen.record.names.is_empty()
    :no_locality => specimen.origin is :unrecorded
    :several_rows => specimen.record.rows > 1
    :conflicting => specimen.origin is :conflicting
  }
}

// These are listed in full, since each one has to be looked up in the catalog.
pub fn entries(collection: Collection) -> Text {
  var rows = List<List<Text>>()
  for oddity in Oddity.all {
    found = collection.specimens.filter_map(each => if oddity.applies_to(each) {
      each.number
    } else {
      none
    })

    if not found.is_empty() {
      rows.push([oddity.title, count(found.size), found.join(", ")])
    }
  }

  columns = [words("Why"), numbers("Specimens"), words("Numbers")]
  layout.section("Entries to check", layout.table_of(columns, rows))
}
