import ./fixtures { mistakes_from }

const outline = """
  # Two Cornwalls, two Georgias and two New Yorks.
  Europe
    England
      Cornwall = Kernow; cornwall
    Georgia
    Czechia = Bohemia
  America
    USA
      Georgia
      New York
        New York
      Pennsylvania
        Cornwall
      Maine
        Paris
  """

fn where_is(locality: Str) -> Text {
  places = Places.read(outline)
  match places.locate(locality) {
    :at(place) => places.full_name(place)
    :within(place) => "within {places.full_name(place)}"
    :ambiguous(candidates) => "one of {candidates.size}"
    :unknown => "unknown"
    :unrecorded => "unrecorded"
  }
}

test where_is {
  "england"                       => "England, Europe"
  "Bohemia"                       => "Czechia, Europe"
  "Kernow"                        => "Cornwall, England, Europe"
  "Cornwall"                      => "one of 2"
  "Wheal Jane, Cornwall"          => "one of 2"
  "Cornwall, Europe"              => "Cornwall, England, Europe"
  "Cornwall,USA,"                 => "Cornwall, Pennsylvania, USA, America"
  "Wheal Jane, Cornwall, England" => "within Cornwall, England, Europe"
  "Cornwall, Czechia"             => "within Czechia, Europe"
  "Paris, Texas, USA"             => "within USA, America"
  "Paris, France"                 => "unknown"
  "New York"                      => "New York, USA, America"
  "New York, New York"            => "New York, New York, USA, America"
  " , "                           => "unrecorded"
}

fn mistakes_in(text: Str) -> Text { mistakes_from(() => Places.read(text)) }

test mistakes_in {
  ""                      => ""
  "A\n\tB\n\t\tC\n\tC\nB" => ""
  "A\n    B\n  C"         => "3: the indent doesn't match any line above"
  "A\n\tB\n  C"           => "3: the indent doesn't match any line above"
  "A\n  B\n  b"           => "3: b is already listed in the same place"
  "A, B\n= C"             => "1: expected a name, with no comma | 2: expected a name, with no comma"
}

test "an outline reads back with the depths that it was written with" (steps: List<u8>) {
  var depths = List<Int>()
  for step in steps { depths.push(1 + Int(step) % ((depths.last() else 0) + 1)) }

  var text = ""
  for at, depth in depths { text.add("{"  ".repeat(depth - 1)}P{at}\n") }
  places = Places.read(text)
  for at, depth in depths {
    expect places.all[at].depth == depth
    expect places.all[at].parent == depths[..at].find_last_where(each => each < depth)
    expect places.locate(places.full_name(at)) == :at(at)
  }
}

type Spelling = Int where 0 <= it < 4
data Line { step: u8, name: Spelling, other_name: Spelling? }
type Lines = List<Line> where it.size <= 10

// A place in the model is the list of lines that lead to it, outermost first.
fn paths_of(lines: [Line]) -> List<List<Int>> {
  var paths = List<List<Int>>()
  for at, line in lines {
    above = paths.last() else []
    paths.push(copy above[..Int(line.step) % (above.size + 1)] + [at])
  }

  paths
}

// Whether the path ends with the last of the parts, and has the others in order before that.
fn path_fits(path: [Int], parts: [Int], lines: [Line]) -> Bool {
  var found = 0
  for at in path {
    is_named = lines[at].name == parts[found] or lines[at].other_name == parts[found]
    if at == path.last() { return is_named and found == parts.size - 1 }
    if is_named and found < parts.size - 1 { found += 1 }
  }

  false
}

fn model_location(parts: [Int], lines: [Line]) -> Location {
  paths = paths_of(lines)
  for count in reverse 1..=parts.size {
    fitting = paths.filter(path => path_fits(path, parts[..count], lines))
    if fitting.is_empty() { continue }
    ids = fitting.map(path => path[path.size - 1])
    sure = ids.first_where(id => fitting.all(path => path.has(id))) else return :ambiguous(ids)
    return if count == parts.size { :at(sure) } else { :within(sure) }
  }

  :unknown
}

test "a name that several places share is never guessed" (lines: Lines) {
  // Siblings may share only their other names, so each place's first name is its own.
  var text = ""
  for at, path in paths_of(lines) {
    other = if lines[at].other_name is some(name) { "; N{name}" } else { "" }
    text.add("{"  ".repeat(path.size - 1)}P{at} = N{lines[at].name}{other}\n")
  }

  places = Places.read(text)
  for a in 0..4 {
    expect places.locate("n{a}") == model_location([a], lines)
    for b in 0..4 {
      expect places.locate("n{b}, n{a}") == model_location([a, b], lines)
      for c in 0..4 {
        expect places.locate("n{c}, n{b}, n{a}") == model_location([a, b, c], lines)
      }
    }
  }
}
