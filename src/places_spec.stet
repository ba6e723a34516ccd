// What it is for a locality to match a place, stated for the claims in places.stet.
part of places

spec fn is_outline(all: [Place]) -> Bool {
  every id, place in all {
    match place.parent {
      some(parent) => 0 <= parent < id and place.depth == all[parent].depth + 1
      none => place.depth == 1
    }
  }
}

spec fn is_ascending(ids: [PlaceId]) -> Bool {
  every later in 0..ids.size {
    every earlier in 0..later { ids[earlier] < ids[later] }
  }
}

// Whether `inner` is `outer`, or is somewhere inside it.
pub spec fn lies_in(all: [Place], inner: PlaceId, outer: PlaceId) -> Bool {
  decreases max(inner, 0)
  claim if result { outer <= inner }

  if inner == outer { return true }
  parent = all.get(inner)?.parent else return false
  0 <= parent < inner and lies_in(all, parent, outer)
}

spec fn lies_below(all: [Place], inner: PlaceId, outer: PlaceId) -> Bool {
  inner != outer and lies_in(all, inner, outer)
}

spec fn holds_all(all: [Place], outer: PlaceId, places: [PlaceId]) -> Bool {
  every place in places { lies_in(all, place, outer) }
}

spec fn Places.is_named(self, place: PlaceId, key: Text) -> Bool {
  @named.get(key) is some(ids) and ids.has(place)
}

// Whether a locality's `count` largest parts could mean this place. It has to have the last of
// those names, and be inside a place that the others could mean.
spec fn Places.matches(self, keys: [Text], count: Int, place: PlaceId) -> Bool {
  decreases max(count, 0)

  if not (1 <= count <= keys.size and @is_named(place, keys[count - 1])) { return false }
  count == 1 or any outer: PlaceId {
    lies_below(@all, place, outer) and @matches(keys, count - 1, outer)
  }
}

spec fn Places.stops_at(self, keys: [Text], count: Int) -> Bool {
  not any place: PlaceId { @matches(keys, count + 1, place) }
}

spec fn Places.is_certain(self, keys: [Text], count: Int, place: PlaceId) -> Bool {
  @matches(keys, count, place) and every other: PlaceId {
    if @matches(keys, count, other) { lies_in(@all, other, place) }
  }
}

spec fn Places.is_uncertain(self, keys: [Text], count: Int, candidates: [PlaceId]) -> Bool {
  candidates.size > 1 and every place: PlaceId {
    candidates.has(place) == @matches(keys, count, place) and not @is_certain(keys, count, place)
  }
}
