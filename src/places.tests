const outline = """
  # Two Cornwalls, two Georgias and two New Yorks.
  Europe
    England
      Cornwall = Kernow; cornwall
    Georgia
    Czechia = Bohemia
  America
    USA
      Georgia
      New York
        New York
      Pennsylvania
        Cornwall
      Maine
        Paris
  """

fn where_is(locality: Str) -> Text {
  places = Places.read(outline)
  match places.locate(locality) {
    :at(place) => places.full_name(place)
    :within(place) => "within {places.full_name(place)}"
    :ambiguous(candidates) => "one of {candidates.size}"
    :unknown => "unknown"
    :unrecorded => "unrecorded"
  }
}

test where_is {
  "england"                       => "England, Europe"
  "Bohemia"                       => "Czechia, Europe"
  "Kernow"                        => "Cornwall, England, Europe"
  "Cornwall"                      => "one of 2"
  "Wheal Jane, Cornwall"          => "one of 2"
  "Cornwall, Europe"              => "Cornwall, England, Europe"
  "Cornwall,USA,"                 => "Cornwall, Pennsylvania, USA, America"
  "Wheal Jane, Cornwall, England" => "within Cornwall, England, Europe"
  "Cornwall, Czechia"             => "within Czechia, Europe"
  "Paris, Texas, USA"             => "within USA, America"
  "Paris, France"                 => "unknown"
  "New York"                      => "New York, USA, America"
  "New York, New York"            => "New York, New York, USA, America"
  " , "                           => "unrecorded"
}

fn mistakes_in(text: Str) -> Text {
  _ = Places.read(text) catch e {
    return e.list.map(each => "{each.line}: {each.problem}").join(" | ")
  }

  ""
}

test mistakes_in {
  ""                      => ""
  "A\n\tB\n\t\tC\n\tC\nB" => ""
  "A\n    B\n  C"         => "3: the indent doesn't match any line above"
  "A\n\tB\n  C"           => "3: the indent doesn't match any line above"
  "A\n  B\n  b"           => "3: b is already listed in the same place"
  "A, B\n= C"             => "1: expected a name, with no comma | 2: expected a name, with no comma"
}

test "an outline reads back with the depths that it was written with" (steps: List<u8>) {
  var depths = List<Int>()
  for step in steps { depths.push(1 + Int(step) % ((depths.last() else 0) + 1)) }

  var text = ""
  for at, depth in depths { text.add("{"  ".repeat(depth - 1)}P{at}\n") }
  places = Places.read(text)
  for at, depth in depths {
    expect places.all[at].depth == depth
    expect places.all[at].parent == depths[..at].find_last_where(each => each < depth)
    expect places.locate(places.full_name(at)) == :at(at)
  }
}
