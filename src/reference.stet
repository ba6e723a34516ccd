// The curator's list of species, and of the other names that her labels use for them.
import graph
import ./chemistry { Chemistry }
import ./formula
import ./input { Mistake, name_key }

// A position in `Reference.species`.
pub type SpeciesId = Int

pub data Species { name: Text, chemistry: Chemistry? }

pub type Reference { pub readonly species: List<Species>, meanings: Map<Text, Meaning> }

// A group's name is never certain, even if the list has only one of its members.
data Meaning { candidates: List<SpeciesId>, is_group: Bool }

pub type Resolution = species(SpeciesId) | ambiguous(List<SpeciesId>) | unknown

// One row of the list. Varieties and old names resolve alike, so both are aliases.
data Entry { line: Int, name: Text, status: Status, chemistry: Chemistry?, refers_to: List<Text> }
type Status = species | alias | group

pub fn Reference.read(text: Str) -> Reference {
  var entries = List<Entry>(), mistakes = List<Mistake>()
  for row in input.read_sheet(text, ["name", "status", "formula", "refers to"]) {
    entries.push(read_entry(row) catch mistake {
      mistakes.push(mistake)
      continue
    })
  }

  // A row that was refused would make the rows that refer to it look wrong too.
  input.refuse_any(mistakes)
  Reference.of(entries)
}

fn read_entry(row: input.Row) -> Entry {
  [name, status_word, written, targets] = row.cells else panic("four columns were asked for")
  line = row.line
  status = status_named(name_key(status_word)) else fail Mistake {
    line,
    problem: "the status must be species, old name, synonym, variety or group",
  }

  refers_to = input.split_names(targets, ';')
  if name.is_empty() or name.has(';') {
    fail Mistake { line, problem: "expected one name, with no semicolon" }
  }

  if status is :species and not refers_to.is_empty() {
    fail Mistake { line, problem: "{name} is a species, so it can't refer to another name" }
  }

  if status is not :species or written.is_empty() {
    return Entry { line, name, status, chemistry: none, refers_to }
  }

  parsed = formula.parse(written) catch e {
    fail Mistake { line, problem: "can't read the formula of {name}: {e.reason}" }
  }

  Entry { line, name, status, chemistry: Chemistry.new(written, parsed), refers_to }
}

table status_named(word: Str) -> Status? {
  "species"                            => :species
  "old name" or "synonym" or "variety" => :alias
  "group"                              => :group
  else                                 => none
}

fn Reference.of(entries: [Entry]) -> Reference {
  // Only a row that says "species" adds one.
  claim if succeeds {
    result.species.size == entries.count(entry => entry.status is :species)
  }

  species = entries
    .filter(entry => entry.status is :species)
    .map(entry => Species { name: entry.name, chemistry: entry.chemistry })
  Reference { species, meanings: find_meanings(entries, species) }
}

fn find_meanings(entries: [Entry], species: [Species]) -> Map<Text, Meaning> {
  var ids = Map<Text, SpeciesId>(), rows_named = Map<Text, List<Int>>()
  for id, each in species { ids[name_key(each.name)] = id }
  for row, entry in entries { rows_named.get_or_insert(name_key(entry.name), []).push(row) }

  var meanings = Map<Text, Meaning>()
  var mistakes = find_broken_links(entries, rows_named)
  input.refuse_any(mistakes)
  for key, rows in rows_named {
    reached = graph.reachable(rows, row => linked_rows(entries[row], entries, rows_named)).keys()
    candidates = reached
      .filter(row => entries[row].status is :species)
      .map(row => ids[name_key(entries[row].name)])
    is_group = reached.any(row => entries[row].status is :group)
    if candidates.is_empty() and not is_group {
      first = entries[rows[0]]
      mistakes.push(Mistake { line: first.line, problem: "{first.name} only leads in a circle" })
    }

    meanings[key] = Meaning { candidates: candidates.sorted(), is_group }
  }

  input.refuse_any(mistakes)
  meanings
}

// In the list itself, a species' name means that species, whatever else it meant on old labels.
fn linked_rows(entry: Entry, entries: [Entry], rows_named: Map<Text, List<Int>>) -> List<Int> {
  entry.refers_to.flat_map(target => {
    rows = rows_named[name_key(target)]
    current = rows.filter(row => entries[row].status is :species)
    if current.is_empty() { rows } else { current }
  })
}

fn find_broken_links(entries: [Entry], rows_named: Map<Text, List<Int>>) -> List<Mistake> {
  var mistakes = List<Mistake>(), species_seen = Set<Text>()
  for entry in entries {
    line = entry.line
    if entry.status is :species and not species_seen.add(name_key(entry.name)) {
      mistakes.push(Mistake { line, problem: "{entry.name} is already listed as a species" })
    }

    if entry.status is :alias and entry.refers_to.is_empty() {
      mistakes.push(Mistake { line, problem: "{entry.name} doesn't say what it refers to" })
    }

    for target in entry.refers_to {
      if rows_named.has(name_key(target)) { continue }
      mistakes.push(Mistake {
        line,
        problem: "{entry.name} refers to {target}, which isn't listed",
      })
    }
  }

  mistakes
}

// Finds a species by its current name alone.
pub fn Reference.find_species(self, name: Str) -> SpeciesId? {
  key = name_key(name)
  (try @meanings.get(key)).candidates.first_where(id => name_key(@species[id].name) == key)
}

// Says what a name on a label means.
pub fn Reference.resolve(self, name: Str) -> Resolution {
  meaning = @meanings.get(name_key(name)) else return :unknown
  meaning.resolution()
}

fn Meaning.resolution(self) -> Resolution {
  claim (result is :species(_)) == (@candidates.size == 1 and not @is_group)

  // A name is never taken for one species if it could be another.
  claim if result is :species(id) { @candidates.has(id) and @candidates.all(each => each == id) }

  if @candidates is [only] and not @is_group { :species(only) } else { :ambiguous(@candidates) }
}
