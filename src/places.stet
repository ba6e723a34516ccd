// The hierarchy of places, which is an indented outline, and the matching of localities against it.
part places_spec

import unicode
import ./input { Mistake, name_key }

// A position in `Places.all`.
pub type PlaceId = Int

pub data Place { name: Text, parent: PlaceId?, depth: Int }

pub type Places { pub readonly all: List<Place>, named: Map<Text, List<PlaceId>> }
  // `all` is in the outline's order, so a place comes before those inside it.
  claim is_outline(@all)
  claim every _, ids in @named {
    is_ascending(ids) and every id in ids { 0 <= id < @all.size }
  }

// :within is a locality whose smallest parts aren't in the outline.
pub type Location = at(PlaceId) | within(PlaceId) | ambiguous(List<PlaceId>) | unknown | unrecorded

// Each line is a place, which may be followed by `=` and its other names.
pub fn Places.read(text: Str) -> Places {
  var places = Places { all: [], named: Map() }, mistakes = List<Mistake>()
  var open = List<(Str, PlaceId)>(), siblings = Set<(PlaceId?, Text)>()
  for (line, content) in input.content_lines(text) {
    (indent, rest) = unicode.split_prefix_where(content, char => char.is_space())
    if not close_places(edit open, indent) {
      mistakes.push(Mistake { line, problem: "the indent doesn't match any line above" })
    }

    (written, others) = rest.cut('=')
    name = input.tidy(written)
    parent = open.last()?.1
    if name.is_empty() or rest.has(',') {
      mistakes.push(Mistake { line, problem: "expected a name, with no comma" })
    } else if not siblings.add((parent, name_key(name))) {
      mistakes.push(Mistake { line, problem: "{name} is already listed in the same place" })
    }

    open.push((indent, places.all.size))
    keys = (input.split_names(others else "", ';') + [name]).map(each => name_key(each))
    places.add(name, parent, keys)
  }

  input.refuse_any(mistakes)
  places
}

fn Places.add(edit self, name: Str, parent: PlaceId?, keys: [Text]) {
  require if parent is some(outer) { 0 <= outer < @all.size }

  // The new place has all of its names, and takes none away from another place.
  claim every key: Text, place: PlaceId {
    @is_named(place, key)
      == ((old self).is_named(place, key) or (place == (old @all).size and keys.has(key)))
  }

  id = @all.size
  depth = if parent is some(outer) { @all[outer].depth + 1 } else { 1 }
  @all.push(Place { name, parent, depth })
  add_names(edit @named, keys, id)
}

fn add_names(edit named: Map<Text, List<PlaceId>>, keys: [Text], id: PlaceId) {
  claim every key: Text {
    (named.get(key) else [])
      == if keys.has(key) {
        ((old named).get(key) else []) + [id]
      } else {
        (old named).get(key) else []
      }
  }

  for key in Set.of(keys) { named.get_or_insert(key, []).push(id) }
}

// Leaves just the places that a line with this indent is inside. Returns false if the indent is
// neither deeper than the last line's, nor the same as that of a place that it closes.
fn close_places(edit open: List<(Str, PlaceId)>, indent: Str) -> Bool {
  (last, _) = open.last() else return true
  if indent.size > last.size and indent.starts_with(last) { return true }
  sibling = open.find_where(((each, _)) => each == indent) else return false
  open.truncate(sibling)
  true
}

// The place itself, and then each that it's inside, going outward.
pub fn Places.lineage(self, place: PlaceId) -> List<PlaceId> {
  claim every outer: PlaceId { result.has(outer) == lies_in(@all, place, outer) }

  var lineage: List<PlaceId> = [place], current = place
  while @all[current].parent is some(parent) {
    invariant lineage.has(current)
    invariant every outer: PlaceId {
      lies_in(@all, place, outer) == (lineage.has(outer) or lies_in(@all, current, outer))
    }

    lineage.push(parent)
    current = parent
  }

  lineage
}

pub fn Places.is_within(self, inner: PlaceId, outer: PlaceId) -> Bool {
  claim result == lies_in(@all, inner, outer)

  @lineage(inner).has(outer)
}

// As in "Cornwall, England, Europe".
pub fn Places.full_name(self, place: PlaceId) -> Text {
  @lineage(place).map(each => @all[each].name).join(", ")
}

// Matches a locality such as "Wheal Gorland, Cornwall, England", from its largest part inward. It
// stops at the first part that isn't known, since "Paris, Texas, USA" isn't some other Paris.
pub fn Places.locate(self, locality: Str) -> Location {
  @match_keys(input.split_names(locality, ',').reversed().map(part => name_key(part)))
}

// The keys are those of a locality's parts, largest first.
fn Places.match_keys(self, keys: [Text]) -> Location {
  claim (result is :unrecorded) == keys.is_empty()
  claim (result is :unknown)
    == (keys.size > 0 and not any place: PlaceId { @is_named(place, keys[0]) })

  // A place is only given if it's right whichever of the matching places was meant.
  claim if result is :at(place) { @is_certain(keys, keys.size, place) }
  claim if result is :within(place) {
    any count in 1..keys.size { @stops_at(keys, count) and @is_certain(keys, count, place) }
  }

  // A locality is only ambiguous if there's no such place, and then every match is listed.
  claim if result is :ambiguous(candidates) {
    any count in 1..keys.size + 1 {
      @stops_at(keys, count) and @is_uncertain(keys, count, candidates)
    }
  }

  largest = keys.first() else return :unrecorded
  var candidates: List<PlaceId> = @named.get(largest) else []
  if candidates.is_empty() { return :unknown }

  var count = 1
  while count < keys.size {
    invariant 1 <= count <= keys.size and candidates.size > 0 and is_ascending(candidates)
    invariant every place: PlaceId { candidates.has(place) == @matches(keys, count, place) }

    inside = @named_inside(keys[count], candidates)
    prove every place: PlaceId { inside.has(place) == @matches(keys, count + 1, place) }
    if inside.is_empty() { break }
    candidates = inside
    count += 1
  }

  prove @stops_at(keys, count)
  place = @sole(candidates) else {
    prove @is_uncertain(keys, count, candidates)
    return :ambiguous(candidates)
  }

  if count == keys.size { :at(place) } else { :within(place) }
}

fn Places.named_inside(self, key: Text, outers: [PlaceId]) -> List<PlaceId> {
  claim is_ascending(result)
  claim every place: PlaceId {
    result.has(place)
      == (@is_named(place, key) and any outer in outers { lies_below(@all, place, outer) })
  }

  (@named.get(key) else []).filter(place => @is_inside_any(place, outers))
}

fn Places.is_inside_any(self, place: PlaceId, outers: [PlaceId]) -> Bool {
  claim result == any outer in outers { lies_below(@all, place, outer) }

  parent = @all[place].parent else return false
  @lineage(parent).any(outer => outers.has(outer))
}

// Returns the candidate that's right whichever was meant. The city of New York is in the state, so
// that name means the state.
fn Places.sole(self, candidates: [PlaceId]) -> PlaceId? {
  proved require is_ascending(candidates)
  claim if result is some(place) { candidates.has(place) and holds_all(@all, place, candidates) }
  claim if result is none {
    not any place in candidates { holds_all(@all, place, candidates) }
  }

  outer = try candidates.first()
  if candidates.all(each => @is_within(each, outer)) { outer } else { none }
}
