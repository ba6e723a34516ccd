// The curator's list of species, and of the other names that her labels use for them.
part reference_spec

import graph
import ./chemistry { Chemistry }
import ./formula
import ./input { Mistake, name_key }

// A position in `Reference.species`.
pub type SpeciesId = Int

pub data Species { name: Text, chemistry: Chemistry? }

pub type Reference { pub readonly species: List<Species>, meanings: Map<Text, Meaning> }
  // Whatever a name means, it's a listed species.
  claim every _, meaning in @meanings {
    every id in meaning.candidates { 0 <= id < @species.size }
  }

// A group's name is never certain, even if the list has only one of its members.
data Meaning { candidates: List<SpeciesId>, is_group: Bool }

pub type Resolution = species(SpeciesId) | ambiguous(List<SpeciesId>) | unknown

pub fn Resolution.candidates(self) -> List<SpeciesId> {
  match self {
    :species(id) => [id]
    :ambiguous(ids) => ids
    :unknown => []
  }
}

// One row of the list. Varieties and old names resolve alike, so both are aliases.
data Entry { line: Int, name: Name, status: Status, chemistry: Chemistry?, refers_to: List<Name> }
type Status = species | alias | group

// Names are compared by their keys.
data Name { written: Text, key: Text }

fn Name.new(written: Str) -> Name { Name { written, key: name_key(written) } }

pub fn Reference.read(text: Str) -> Reference {
  var entries = List<Entry>(), mistakes = List<Mistake>()
  for row in input.read_sheet(text, ["name", "status", "formula", "refers to"]) {
    entries.push(read_entry(row) catch mistake {
      mistakes.push(mistake)
      continue
    })
  }

  // A row that was refused would make the rows that refer to it look wrong too.
  input.refuse_any(mistakes)
  Reference.of(entries)
}

fn read_entry(row: input.Row) -> Entry {
  // A row is a species just if its status says so, and it's found by its own name.
  claim if succeeds {
    (result.status is :species) == (name_key(row.cells[1]) == "species")
      and result.name.written == row.cells[0]
      and result.name.key == name_key(row.cells[0])
  }

  [name, status_word, written, targets] = row.cells else panic("four columns were asked for")
  line = row.line
  status = status_named(name_key(status_word)) else fail Mistake {
    line,
    problem: "the status must be species, old name, synonym, variety or group",
  }

  refers_to = input.split_names(targets, ';').map(target => Name(target))
  if name.is_empty() or name.has(';') {
    fail Mistake { line, problem: "expected one name, with no semicolon" }
  }

  if status is :species and not refers_to.is_empty() {
    fail Mistake { line, problem: "{name} is a species, so it can't refer to another name" }
  }

  if status is not :species or written.is_empty() {
    return Entry { line, name: Name(name), status, chemistry: none, refers_to }
  }

  parsed = formula.parse(written) catch e {
    fail Mistake { line, problem: "can't read the formula of {name}: {e.reason}" }
  }

  Entry { line, name: Name(name), status, chemistry: Chemistry.new(written, parsed), refers_to }
}

table status_named(word: Str) -> Status? {
  "species"                            => :species
  "old name" or "synonym" or "variety" => :alias
  "group"                              => :group
  else                                 => none
}

fn Reference.of(entries: [Entry]) -> Reference {
  // Only a row that says "species" adds one.
  claim if succeeds {
    result.species.size == entries.count(entry => entry.status is :species)
  }

  // The species are those rows, in order, each with its own name and formula.
  claim if succeeds {
    every id, entry in entries.filter(entry => entry.status is :species) {
      result.species[id].name == entry.name.written
        and result.species[id].chemistry == entry.chemistry
    }
  }

  // A name is known just if a row has it, and its candidates are all the species that it leads to.
  claim if succeeds { are_meanings_of(result.meanings, entries) }

  // A label is taken for a species just if it can't be anything else.
  claim if succeeds {
    every label: Str, id: SpeciesId {
      (result.resolve(label) == :species(id)) == can_only_be(entries, name_key(label), id)
    }
  }

  species = entries
    .filter(entry => entry.status is :species)
    .map(entry => Species { name: entry.name.written, chemistry: entry.chemistry })
  meanings = find_meanings(entries)
  proof ids_are_listed(meanings, entries)
  proof resolves_if_certain(meanings, entries)
  Reference { species, meanings }
}

fn find_meanings(entries: [Entry]) -> Map<Text, Meaning> {
  claim if succeeds { are_meanings_of(result, entries) }

  rows_named = index_names(entries)
  ids = number_species(entries)

  var meanings = Map<Text, Meaning>()
  var mistakes = find_broken_links(entries, rows_named)
  input.refuse_any(mistakes)
  links = entries.map(entry => linked_rows(entry, entries, rows_named))
  prove are_links_of(links, entries)
  for key, rows in rows_named {
    invariant every each: Text {
      meanings.has(each) == (rows_named.has(each) and not _rest.has(each))
    }

    invariant every each, known in meanings { known.is_of(each, entries) }

    meaning = meaning_of_rows(rows_reached(key, entries, rows, links), entries, ids)
    if meaning.candidates.is_empty() and not meaning.is_group {
      first = entries[rows[0]]
      mistakes.push(Mistake {
        line: first.line,
        problem: "{first.name.written} only leads in a circle",
      })
    }

    meanings[key] = meaning
  }

  input.refuse_any(mistakes)
  meanings
}

fn index_names(entries: [Entry]) -> Map<Text, List<Int>> {
  claim is_index_of(result, entries)

  var rows_named = Map<Text, List<Int>>()
  for row, entry in entries {
    invariant is_index_of(rows_named, entries[..row])

    rows_named.get_or_insert(entry.name.key, []).push(row)
  }

  rows_named
}

// For each row, the id that it has if it's a species.
fn number_species(entries: [Entry]) -> List<SpeciesId> {
  claim result.size == entries.size and every row, id in result { id == id_at(entries, row) }

  var ids = List<SpeciesId>(), next = 0
  for entry in entries {
    ids.push(next)
    if entry.status is :species { next += 1 }
  }

  ids
}

fn meaning_of_rows(reached: [Int], entries: [Entry], ids: [SpeciesId]) -> Meaning {
  proved require ids.size == entries.size and every row, id in ids { id == id_at(entries, row) }
  claim every key: Text {
    if every row: Int { reached.has(row) == leads_to(entries, key, row) } {
      result.is_of(key, entries)
    }
  }

  var candidates = reached.filter(row => entries[row].status is :species).map(row => ids[row])
  candidates.sort()
  candidates.dedup()
  Meaning { candidates, is_group: reached.any(row => entries[row].status is :group) }
}

fn rows_reached(key: Text, entries: [Entry], starts: [Int], links: [List<Int>]) -> List<Int> {
  proved require every row: Int { starts.has(row) == is_named(entries, key, row) }
  proved require are_links_of(links, entries)
  claim every row: Int { result.has(row) == leads_to(entries, key, row) }

  reached = graph.reachable(starts, row => links.get(row) else [])
  found = reached.keys()

  // The search misses no row that the name leads to, and finds no other.
  prove is_closed(entries, key, reached)
  prove every rows: Set<Int> {
    if is_closed(entries, key, rows) {
      every at in 0..found.size { rows.has(found[at]) }
    }
  }

  found
}

fn linked_rows(entry: Entry, entries: [Entry], rows_named: Map<Text, List<Int>>) -> List<Int> {
  claim if is_index_of(rows_named, entries) {
    every to: Int {
      result.has(to) == any target in entry.refers_to { is_meant(entries, target.key, to) }
    }
  }

  entry.refers_to.flat_map(target => rows_meant(target.key, entries, rows_named))
}

// In the list itself, a species' name means that species, whatever else it meant on old labels.
fn rows_meant(key: Text, entries: [Entry], rows_named: Map<Text, List<Int>>) -> List<Int> {
  claim if is_index_of(rows_named, entries) {
    every to: Int { result.has(to) == is_meant(entries, key, to) }
  }

  rows = rows_named[key]
  current = rows.filter(row => entries[row].status is :species)
  if current.is_empty() { rows } else { current }
}

fn find_broken_links(entries: [Entry], rows_named: Map<Text, List<Int>>) -> List<Mistake> {
  var mistakes = List<Mistake>(), species_seen = Set<Text>()
  for entry in entries {
    line = entry.line
    if entry.status is :species and not species_seen.add(entry.name.key) {
      mistakes.push(Mistake {
        line,
        problem: "{entry.name.written} is already listed as a species",
      })
    }

    if entry.status is :alias and entry.refers_to.is_empty() {
      mistakes.push(Mistake { line, problem: "{entry.name.written} doesn't say what it refers to" })
    }

    for target in entry.refers_to {
      if rows_named.has(target.key) { continue }
      mistakes.push(Mistake {
        line,
        problem: "{entry.name.written} refers to {target.written}, which isn't listed",
      })
    }
  }

  mistakes
}

// Finds a species by its current name alone.
pub fn Reference.find_species(self, name: Str) -> SpeciesId? {
  key = name_key(name)
  (try @meanings.get(key)).candidates.first_where(id => name_key(@species[id].name) == key)
}

// The key of every listed name, whatever its status.
pub fn Reference.names(self) -> List<Text> { @meanings.keys() }

// Says what a name on a label means.
pub fn Reference.resolve(self, name: Str) -> Resolution {
  claim if result is :species(id) { 0 <= id < @species.size }

  meaning = @meanings.get(name_key(name)) else return :unknown
  meaning.resolution()
}

fn Meaning.resolution(self) -> Resolution {
  claim (result is :species(_)) == (@candidates.size == 1 and not @is_group)

  // A name is never taken for one species if it could be another.
  claim if result is :species(id) { @candidates.has(id) and @candidates.all(each => each == id) }

  if @candidates is [only] and not @is_group { :species(only) } else { :ambiguous(@candidates) }
}
