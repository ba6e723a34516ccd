// Says what a label means. A label is what stands between semicolons in the catalog.
import ./label_pieces { Pair, Role, divide, shape_of }
import ./label_tokens { NameIndex, Token, tokens_in }
import ./reference { Reference, Resolution, SpeciesId }

pub type Mode = whole | in_parts(NameIndex)

pub fn Mode.of(reads_labels: Bool, reference: Reference) -> Mode {
  if reads_labels { :in_parts(NameIndex.of(reference)) } else { :whole }
}

pub data Label { written: Text, is_listed: Bool, parts: List<Part> }

pub data Part { written: Text, reading: Reading }

// A doubtful part has the species that its names could mean.
pub type Reading = named(Resolution) | doubtful(List<SpeciesId>) | replaced

pub fn read(written: Str, reference: Reference, mode: Mode) -> Label {
  whole = reference.resolve(written)
  is_listed = whole is not :unknown
  if not is_listed and mode is :in_parts(names) and tokens_in(written, names) is some(tokens) {
    parts = divide(tokens).flat_map(piece => {
      read_piece(written, tokens[piece.start..piece.end], piece.role, reference)
    })

    if not parts.is_empty() { return Label { written, is_listed, parts } }
  }

  Label { written, is_listed, parts: [Part { written, reading: :named(whole) }] }
}

fn read_piece(label: Str, tokens: [Token], role: Role, reference: Reference) -> List<Part> {
  if role is :replaced {
    return [Part { written: text_of(label, tokens), reading: :replaced }]
  }

  if role is :maybe_replaced or tokens.any(token => token.kind is :doubt) {
    return [doubtful(label, tokens, reference)]
  }

  match shape_of(tokens) {
    :single => [look_up(label, tokens, reference)]
    :pair(pair) => read_pair(label, tokens, pair, reference)
    :several => [doubtful(label, tokens, reference)]
  }
}

fn read_pair(label: Str, tokens: [Token], pair: Pair, reference: Reference) -> List<Part> {
  first = resolve(label, pair.first, reference)
  second = resolve(label, pair.second, reference)
  if pair.is_variety and second is :unknown {
    return [look_up(label, pair.first, reference), look_up(label, pair.second, reference)]
  }

  id = agreed_species(first, second) else return [doubtful(label, tokens, reference)]
  [Part { written: text_of(label, tokens), reading: :named(:species(id)) }]
}

fn agreed_species(first: Resolution, second: Resolution) -> SpeciesId? {
  if first is :species(id) and second.candidates().has(id) { return id }
  if second is :species(id) and first.candidates().has(id) { return id }
  none
}

// Its names are whatever stands between its marks and joining words.
fn doubtful(label: Str, tokens: [Token], reference: Reference) -> Part {
  var possible = Set<SpeciesId>()
  for name in tokens.split_where(token => token.kind is not :name(_) | :word) {
    if not name.is_empty() {
      possible.extend(resolve(label, name, reference).candidates())
    }
  }

  Part { written: text_of(label, tokens), reading: :doubtful(possible.keys().sorted()) }
}

fn look_up(label: Str, tokens: [Token], reference: Reference) -> Part {
  Part { written: text_of(label, tokens), reading: :named(resolve(label, tokens, reference)) }
}

// A name that's spaced as it is in the list comes before one that only has the same words.
fn resolve(label: Str, tokens: [Token], reference: Reference) -> Resolution {
  exact = reference.resolve(text_of(label, tokens))
  if exact is :unknown and tokens is [only] and only.kind is :name(meaning) {
    meaning
  } else {
    exact
  }
}

fn text_of(label: Str, tokens: [Token]) -> Str {
  label[tokens[0].start..tokens[tokens.size - 1].end]
}

pub fn Label.gives_species(self) -> Bool { @parts.any(part => part.species() is not none) }

pub fn Part.is_unresolved(self) -> Bool {
  match @reading {
    :named(:species(_)) | :replaced => false
    :named(:ambiguous(_) | :unknown) | :doubtful(_) => true
  }
}

// The species that an unresolved part could mean.
pub fn Part.candidates(self) -> List<SpeciesId> {
  match @reading {
    :named(:ambiguous(ids)) | :doubtful(ids) => ids
    :named(:species(_) | :unknown) | :replaced => []
  }
}

// The species that the labels count as, in their order.
pub fn species_in(labels: [Label]) -> List<SpeciesId> {
  // A specimen bears just the species that its parts resolve to.
  claim every id: SpeciesId {
    result.has(id)
      == labels.any(label => label.parts.any(part => part.reading == :named(:species(id))))
  }

  // Two names for one species don't make it a specimen with several.
  claim every at, id in result { not result[..at].has(id) }

  Set.of(labels.flat_map(label => label.parts.filter_map(part => part.species()))).keys()
}

fn Part.species(self) -> SpeciesId? {
  if @reading is :named(:species(id)) { id } else { none }
}
