// Turns the catalog's rows into specimens, with their names and localities resolved.
import ./input { Mistake }
import ./labels { Label, Mode, Part }
import ./places { Location, PlaceId, Places, lies_in }
import ./reference { Reference, SpeciesId }

// What the catalog says of one specimen, in all the rows that have its number.
pub data Record {
  names: List<Text> = [],
  localities: Set<Text> = Set(),
  rows: Int = 0,
  may_hide_rows: Bool = false,
}

pub data Specimen {
  number: Text,
  record: Record,
  labels: List<Label>,
  species: List<SpeciesId>,
  origin: Origin,
}

pub fn Specimen.parts_where(self, is_wanted: pure fn(Part) -> Bool) -> List<Part> {
  @labels.flat_map(label => label.parts.filter(part => is_wanted(part)))
}

pub fn Specimen.has_unresolved_name(self) -> Bool {
  @labels.any(label => label.parts.any(part => part.is_unresolved()))
}

// :conflicting is a specimen whose rows give places that can't all be right.
pub type Origin = place(PlaceId) | conflicting | unresolved | unrecorded

data Entry { number: Text, names: List<Text>, locality: Text, may_hide_rows: Bool }

pub fn read(text: Str, reference: Reference, places: Places, mode: Mode) -> List<Specimen> {
  specimens_of(read_entries(text), reference, places, mode)
}

fn specimens_of(
  take entries: List<Entry>,
  reference: Reference,
  places: Places,
  mode: Mode,
) -> List<Specimen> {
  // Every row belongs to a specimen, and no two specimens share a number.
  claim every entry in old entries { result.any(specimen => specimen.number == entry.number) }
  claim every at, specimen in result {
    every earlier in 0..at { result[earlier].number != specimen.number }
  }

  // A specimen has all that its rows say, and its species and its place come from that.
  claim every specimen in result { specimen.record.gathers(specimen.number, old entries) }
  claim every specimen in result {
    specimen.labels == specimen.record.names.map(name => labels.read(name, reference, mode))
      and specimen.species == labels.species_in(specimen.labels)
      and specimen.origin == specimen.record.origin(places)
  }

  records = merge_rows(entries)
  entries = []  // A large catalog's rows are freed before its specimens are built.
  var specimens = List<Specimen>()
  specimens.reserve(records.size)
  spec numbers = records.keys()
  for number, record in take records {
    // The specimens so far have the first records' numbers.
    invariant specimens.map(specimen => specimen.number) == numbers.first_items(specimens.size)

    own = record.names.map(name => labels.read(name, reference, mode))
    species = labels.species_in(own)
    origin = record.origin(places)
    specimens.push(Specimen { number, record, labels: own, species, origin })
  }

  specimens
}

fn read_entries(text: Str) -> List<Entry> {
  var entries = List<Entry>(), mistakes = List<Mistake>()
  for row in input.read_sheet(text, ["number", "minerals", "locality"]) {
    [number, minerals, locality] = row.cells else panic("three columns were asked for")
    if number.is_empty() {
      mistakes.push(Mistake { line: row.line, problem: "the specimen has no number" })
    }

    names = input.split_names(minerals, ';')
    entries.push(Entry { number, names, locality, may_hide_rows: row.may_hide_rows })
  }

  input.refuse_any(mistakes)
  entries
}

// Whether the record has all that the rows with this number say, and nothing else.
spec fn Record.gathers(self, number: Text, entries: [Entry]) -> Bool {
  has_names = every name: Text {
    @names.has(name) == any entry in entries { entry.number == number and entry.names.has(name) }
  }

  has_localities = every locality: Text {
    @localities.has(locality)
      == (locality != ""
        and any entry in entries { entry.number == number and entry.locality == locality })
  }

  has_names
    and has_localities
    and @rows == entries.count(entry => entry.number == number)
    and @rows > 0
    and @may_hide_rows == any entry in entries { entry.number == number and entry.may_hide_rows }
}

fn merge_rows(entries: [Entry]) -> Map<Text, Record> {
  // There's one record for each number in the catalog, and no other.
  claim every number: Text {
    result.has(number) == entries.any(entry => entry.number == number)
  }

  claim every number, record in result { record.gathers(number, entries) }

  var records = Map<Text, Record>()
  for at, entry in entries {
    invariant every number: Text {
      records.has(number) == entries[..at].any(each => each.number == number)
    }

    invariant every number, record in records { record.gathers(number, entries[..at]) }

    edit record = records.get_or_insert(entry.number, Record {})
    record.rows += 1
    if entry.may_hide_rows { record.may_hide_rows = true }
    record.names.extend(entry.names)
    if not entry.locality.is_empty() { record.localities.add(entry.locality) }
  }

  records
}

fn Record.origin(self, places: Places) -> Origin {
  // None of its localities is overlooked: a place agrees with each one that isn't blank.
  claim every place: PlaceId, locality: Text {
    if result == :place(place) and @localities.has(locality) {
      match places.locate(locality) {
        :at(outer) | :within(outer) => lies_in(places.all, place, outer)
        :ambiguous(_) | :unknown => false
        :unrecorded => true
      }
    }
  }

  origin_of(@localities.map(each => places.locate(each)), places)
}

spec fn reaches(location: Location, place: PlaceId) -> Bool {
  location == :at(place) or location == :within(place)
}

// Whether one row gives this place, and it's inside whatever places the other rows give.
spec fn all_agree_on(place: PlaceId, locations: [Location], places: Places) -> Bool {
  (any location in locations { reaches(location, place) })
    and not locations.any(each => each is :ambiguous(_) | :unknown)
    and every outer: PlaceId {
      if any location in locations { reaches(location, outer) } {
        lies_in(places.all, place, outer)
      }
    }
}

// Of several rows' places, this takes the smallest, so long as it's inside all the others.
fn origin_of(locations: [Location], places: Places) -> Origin {
  claim every place: PlaceId {
    (result == :place(place)) == all_agree_on(place, locations, places)
  }

  claim (result is :unresolved) == locations.any(each => each is :ambiguous(_) | :unknown)
  claim (result is :unrecorded) == locations.all(each => each is :unrecorded)

  var found = List<PlaceId>()
  for at, location in locations {
    invariant not locations[..at].any(each => each is :ambiguous(_) | :unknown)
    invariant every place: PlaceId {
      found.has(place) == any each in locations[..at] { reaches(each, place) }
    }

    match location {
      :at(place) | :within(place) => found.push(place)
      :ambiguous(_) | :unknown => return :unresolved
      :unrecorded => {}
    }
  }

  // A place comes after those that it's inside, so only the last can be inside all the others.
  smallest = found.max() else return :unrecorded
  if found.all(place => places.is_within(smallest, place)) {
    :place(smallest)
  } else {
    :conflicting
  }
}
