// The hierarchy of places, which is an indented outline, and the matching of localities against it.
import unicode
import ./input { Mistake, name_key }

// A position in `Places.all`.
pub type PlaceId = Int

pub data Place { name: Text, parent: PlaceId?, depth: Int }

// `all` is in the outline's order, so a place comes before those inside it.
pub type Places { pub readonly all: List<Place>, named: Map<Text, List<PlaceId>> }

// :within is a locality whose smallest parts aren't in the outline.
pub type Location = at(PlaceId) | within(PlaceId) | ambiguous(List<PlaceId>) | unknown | unrecorded

// Each line is a place, which may be followed by `=` and its other names.
pub fn Places.read(text: Str) -> Places {
  var places = Places { all: [], named: Map() }, mistakes = List<Mistake>()
  var open = List<(Str, PlaceId)>(), siblings = Set<(PlaceId?, Text)>()
  for (line, content) in input.content_lines(text) {
    (indent, rest) = unicode.split_prefix_where(content, char => char.is_space())
    if not close_places(edit open, indent) {
      mistakes.push(Mistake { line, problem: "the indent doesn't match any line above" })
    }

    (written, others) = rest.cut('=')
    name = input.tidy(written)
    parent = open.last()?.1
    if name.is_empty() or rest.has(',') {
      mistakes.push(Mistake { line, problem: "expected a name, with no comma" })
    } else if not siblings.add((parent, name_key(name))) {
      mistakes.push(Mistake { line, problem: "{name} is already listed in the same place" })
    }

    id = places.all.size
    places.all.push(Place { name, parent, depth: open.size + 1 })
    open.push((indent, id))
    for each in input.split_names(others else "", ';') + [name] {
      edit ids = places.named.get_or_insert(name_key(each), [])
      if ids.last() != id { ids.push(id) }
    }
  }

  input.refuse_any(mistakes)
  places
}

// Leaves just the places that a line with this indent is inside. Returns false if the indent is
// neither deeper than the last line's, nor the same as that of a place that it closes.
fn close_places(edit open: List<(Str, PlaceId)>, indent: Str) -> Bool {
  (last, _) = open.last() else return true
  if indent.size > last.size and indent.starts_with(last) { return true }
  sibling = open.find_where(((each, _)) => each == indent) else return false
  open.truncate(sibling)
  true
}

// The place itself, and then each that it's inside, going outward.
pub fn Places.lineage(self, place: PlaceId) -> List<PlaceId> {
  var lineage: List<PlaceId> = [place], current = place
  while @all[current].parent is some(parent) {
    lineage.push(parent)
    current = parent
  }

  lineage
}

pub fn Places.is_within(self, inner: PlaceId, outer: PlaceId) -> Bool { @lineage(inner).has(outer) }

// As in "Cornwall, England, Europe".
pub fn Places.full_name(self, place: PlaceId) -> Text {
  @lineage(place).map(each => @all[each].name).join(", ")
}

// Matches a locality such as "Wheal Gorland, Cornwall, England", from its largest part inward. It
// stops at the first part that isn't known, since "Paris, Texas, USA" isn't some other Paris.
pub fn Places.locate(self, locality: Str) -> Location {
  parts = input.split_names(locality, ',').reversed()
  largest = parts.first() else return :unrecorded
  var candidates = @named.get(name_key(largest)) else return :unknown
  for part in parts[1..] {
    inside = (@named.get(name_key(part)) else []).filter(
      place => @lineage(place)[1..].any(outer => candidates.has(outer))
    )
    if inside.is_empty() {
      return if @sole(candidates) is some(place) { :within(place) } else { :ambiguous(candidates) }
    }

    candidates = inside
  }

  if @sole(candidates) is some(place) { :at(place) } else { :ambiguous(candidates) }
}

// Returns the candidate that's right whichever was meant. The city of New York is in the state, so
// that name means the state.
fn Places.sole(self, candidates: [PlaceId]) -> PlaceId? {
  outer = try candidates.first()
  if candidates.all(each => @is_within(each, outer)) { outer } else { none }
}
