// Turns the catalog's rows into specimens, with their names and localities resolved.
import ./input { Mistake }
import ./places { Location, PlaceId, Places }
import ./reference { Reference, SpeciesId }

// What the catalog says of one specimen, in all the rows that have its number.
pub data Record { names: List<Text> = [], localities: Set<Text> = Set(), rows: Int = 0 }

pub data Specimen { number: Text, record: Record, species: List<SpeciesId>, origin: Origin }

// :conflicting is a specimen whose rows give places that can't all be right.
pub type Origin = place(PlaceId) | conflicting | unresolved | unrecorded

data Entry { number: Text, names: List<Text>, locality: Text }

pub fn read(text: Str, reference: Reference, places: Places) -> List<Specimen> {
  merge_rows(read_entries(text)).map((number, record) => Specimen {
    number,
    record,
    species: species_named(record.names, reference),
    origin: origin_of(record.localities.map(each => places.locate(each)), places),
  })
}

fn read_entries(text: Str) -> List<Entry> {
  var entries = List<Entry>(), mistakes = List<Mistake>()
  for row in input.read_sheet(text, ["number", "minerals", "locality"]) {
    [number, minerals, locality] = row.cells else panic("three columns were asked for")
    if number.is_empty() {
      mistakes.push(Mistake { line: row.line, problem: "the specimen has no number" })
    }

    entries.push(Entry { number, names: input.split_names(minerals, ';'), locality })
  }

  input.refuse_any(mistakes)
  entries
}

fn merge_rows(entries: [Entry]) -> Map<Text, Record> {
  // There's one record for each number in the catalog, and no other.
  claim every number: Text {
    result.has(number) == entries.any(entry => entry.number == number)
  }

  var records = Map<Text, Record>()
  for entry in entries {
    edit record = records.get_or_insert(entry.number, Record {})
    record.rows += 1
    record.names.extend(entry.names)
    if not entry.locality.is_empty() { record.localities.add(entry.locality) }
  }

  records
}

fn species_named(names: [Text], reference: Reference) -> List<SpeciesId> {
  // A specimen bears just the species that its names resolve to.
  claim every id: SpeciesId {
    result.has(id) == names.any(name => reference.resolve(name) == :species(id))
  }

  var species = List<SpeciesId>()
  for name in names {
    if reference.resolve(name) is :species(id) { species.push_unique(id) }
  }

  species
}

// Of several rows' places, this takes the smallest, so long as it's inside all the others.
fn origin_of(locations: [Location], places: Places) -> Origin {
  var found = List<PlaceId>()
  for location in locations {
    match location {
      :at(place) | :within(place) => found.push(place)
      :ambiguous(_) | :unknown => return :unresolved
      :unrecorded => {}
    }
  }

  smallest = found.max_by(place => places.all[place].depth) else return :unrecorded
  if found.all(place => places.is_within(smallest, place)) {
    :place(smallest)
  } else {
    :conflicting
  }
}
