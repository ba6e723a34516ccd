// The report's lists of what the curator has to settle herself, commonest first.
import ./catalog { Specimen }
import ./collection { Collection }
import ./input { name_key }
import ./layout { count, numbers, words }
import ./reference { Resolution }
import ./places { Location }

// One wording in the catalog, as it was first spelled, with the positions of its specimens.
data Query { wording: Text, specimens: List<Int> = [] }

pub fn names(collection: Collection, top: Int) -> Text {
  body = query_table("Name", name_queries(collection), collection, top, name => {
    name_problem(collection, collection.reference.resolve(name), top)
  })

  layout.section("Unresolved names", body)
}

fn name_queries(collection: Collection) -> Map<Text, Query> {
  // Each name on a specimen gives a species or is listed with that specimen.
  claim every at, specimen in collection.specimens {
    every name in specimen.record.names {
      collection.reference.resolve(name) is :species(_) or is_listed(result, name_key(name), at)
    }
  }

  find_queries(
    collection.specimens,
    specimen => specimen.record.names,
    name => collection.reference.resolve(name) is not :species(_),
  )
}

fn name_problem(collection: Collection, resolution: Resolution, top: Int) -> Text {
  match resolution {
    :species(_) => panic("a name that resolves has no query")
    :unknown => "not in the reference list"
    :ambiguous([]) => "a group, with no species listed"
    :ambiguous([only]) => "a group, which includes {collection.species_name(only)}"
    :ambiguous(ids) => "ambiguous: {layout.first_few(ids, top, id => collection.species_name(id))}"
  }
}

pub fn localities(collection: Collection, top: Int) -> Text {
  body = query_table("Locality", locality_queries(collection), collection, top, locality => {
    locality_problem(collection, collection.places.locate(locality), top)
  })

  layout.section("Unresolved localities", body)
}

fn locality_queries(collection: Collection) -> Map<Text, Query> {
  // Each locality is matched in full, is blank, or is listed with its specimen.
  claim every at, specimen in collection.specimens {
    every locality in specimen.record.localities {
      collection.places.locate(locality) is :at(_) | :unrecorded
        or is_listed(result, name_key(locality), at)
    }
  }

  find_queries(
    collection.specimens,
    specimen => specimen.record.localities.keys(),
    locality => collection.places.locate(locality) is not :at(_) | :unrecorded,
  )
}

fn locality_problem(collection: Collection, location: Location, top: Int) -> Text {
  places = collection.places
  match location {
    :at(_) | :unrecorded => panic("a locality that matches has no query")
    :unknown => "not in the list of places"
    :within(place) => "matched only as far as {places.full_name(place)}"
    :ambiguous(ids) => "ambiguous: {layout.first_few(ids, top, id => "({places.full_name(id)})")}"
  }
}

fn find_queries(
  specimens: [Specimen],
  wordings_of: pure fn(Specimen) -> List<Text>,
  is_unresolved: pure fn(Str) -> Bool,
) -> Map<Text, Query> {
  // A wording's query has just the specimens on which that wording is unresolved.
  claim every key: Text, at: Int {
    is_listed(result, key, at)
      == (specimens.get(at) is some(specimen) and any wording in wordings_of(specimen) {
        name_key(wording) == key and is_unresolved(wording)
      })
  }

  var queries = Map<Text, Query>()
  for position, specimen in specimens {
    add_queries(edit queries, position, wordings_of(specimen), is_unresolved)
  }

  queries
}

fn add_queries(
  edit queries: Map<Text, Query>,
  position: Int,
  wordings: [Text],
  is_unresolved: pure fn(Str) -> Bool,
) {
  claim every key: Text, at: Int {
    is_listed(queries, key, at)
      == (is_listed(old queries, key, at)
        or (at == position
          and any wording in wordings { name_key(wording) == key and is_unresolved(wording) }))
  }

  for done, wording in wordings {
    invariant every key: Text, at: Int {
      is_listed(queries, key, at)
        == (is_listed(old queries, key, at)
          or (at == position
            and any each in wordings[..done] { name_key(each) == key and is_unresolved(each) }))
    }

    if not is_unresolved(wording) { continue }
    edit query = queries.get_or_insert(name_key(wording), Query { wording })
    if query.specimens.last() != position { query.specimens.push(position) }
  }
}

spec fn is_listed(queries: Map<Text, Query>, key: Text, specimen: Int) -> Bool {
  queries.get(key) is some(query) and query.specimens.has(specimen)
}

fn query_table(
  title: Str,
  queries: Map<Text, Query>,
  collection: Collection,
  top: Int,
  problem_with: fn(Str) -> Text,
) -> Text {
  ranked = queries.values().sorted_by(query => (-query.specimens.size, query.wording[..]))
  rows: List<List<Text>> = ranked.map(query => {
    found_on = layout.first_few(query.specimens, top, at => collection.specimens[at].number)
    [query.wording, count(query.specimens.size), "{problem_with(query.wording)}; see {found_on}"]
  })

  layout.table_of([words(title), numbers("Specimens"), words("Why")], rows)
}

table Oddity   | title: Str {
  no_mineral   | "No mineral is named"
  no_locality  | "No locality is given"
  several_rows | "Several rows have one number"
  conflicting  | "Its rows disagree on the place"
}

fn Oddity.applies_to(self, specimen: Specimen) -> Bool {
  match self {
    :no_mineral => specimen.record.names.is_empty()
    :no_locality => specimen.origin is :unrecorded
    :several_rows => specimen.record.rows > 1
    :conflicting => specimen.origin is :conflicting
  }
}

// These are listed in full, since each one has to be looked up in the catalog.
pub fn entries(collection: Collection) -> Text {
  var rows = List<List<Text>>()
  for oddity in Oddity.all {
    found = collection.specimens.filter_map(each => if oddity.applies_to(each) {
      each.number
    } else {
      none
    })

    if not found.is_empty() {
      rows.push([oddity.title, count(found.size), found.join(", ")])
    }
  }

  columns = [words("Why"), numbers("Specimens"), words("Numbers")]
  layout.section("Entries to check", layout.table_of(columns, rows))
}
