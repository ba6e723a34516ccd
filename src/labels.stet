// Says what a label means. A label is what stands between semicolons in the catalog.
import ./label_pieces { Role, divide }
import ./label_shapes { Pair, shape_of }
import ./label_tokens { NameIndex, Token, tokens_in }
import ./reference { Reference, Resolution, SpeciesId }

pub type Mode = whole | in_parts(NameIndex)

pub fn Mode.of(reads_labels: Bool, reference: Reference) -> Mode {
  if reads_labels { :in_parts(NameIndex.of(reference)) } else { :whole }
}

pub data Label { written: Text, is_listed: Bool, parts: List<Part> }

pub data Part { written: Text, reading: Reading }

// A doubtful part has the species that its names could mean.
pub type Reading = named(Resolution) | doubtful(List<SpeciesId>) | replaced

pub fn read(written: Str, reference: Reference, mode: Mode) -> Label {
  // A listed label is one name in either mode, and so is any label that isn't read in parts.
  claim if mode is :whole or reference.resolve(written) is not :unknown {
    result.parts == [Part { written, reading: :named(reference.resolve(written)) }]
  }

  // No label is lost. It has the parts of its tokens if there are any, and otherwise it's unknown.
  claim if reference.resolve(written) is :unknown and mode is :in_parts(names) {
    if tokens_in(written, names) is some(tokens) and not divide(tokens).is_empty() {
      result.parts == parts_in(written, tokens, reference)
    } else {
      result.parts == [Part { written, reading: :named(:unknown) }]
    }
  }

  whole = reference.resolve(written)
  is_listed = whole is not :unknown
  if not is_listed and mode is :in_parts(names) and tokens_in(written, names) is some(tokens) {
    parts = parts_in(written, tokens, reference)
    if not parts.is_empty() { return Label { written, is_listed, parts } }
  }

  Label { written, is_listed, parts: [Part { written, reading: :named(whole) }] }
}

fn parts_in(label: Str, tokens: [Token], reference: Reference) -> List<Part> {
  // Every piece is read, and the label has no other parts.
  claim result.is_empty() == divide(tokens).is_empty()
  claim every part: Part {
    result.has(part) == any piece in divide(tokens) {
      read_piece(label, tokens[piece.start..piece.end], piece.role, reference).has(part)
    }
  }

  divide(tokens).flat_map(piece => {
    read_piece(label, tokens[piece.start..piece.end], piece.role, reference)
  })
}

fn read_piece(label: Str, tokens: [Token], role: Role, reference: Reference) -> List<Part> {
  // Nothing that's in doubt, or that may have been replaced, is taken for a species.
  claim every part in result {
    if role is :replaced {
      part.reading is :replaced
    } else if role is not :present or any token in tokens { token.kind is :doubt(_) } {
      part.reading is :doubtful(_)
    } else {
      part.reading is not :replaced
    }
  }

  // The piece is kept as it's written, unless it's a variety's two names, which are both kept.
  claim (result is [only] and only.written == text_of(label, tokens))
    or (shape_of(tokens) is :pair(pair)
      and pair.is_variety
      and result is [first, second]
      and first.written == text_of(label, pair.first)
      and second.written == text_of(label, pair.second))

  if role is :replaced {
    return [Part { written: text_of(label, tokens), reading: :replaced }]
  }

  if role is :doubtful or tokens.any(token => token.kind is :doubt(_)) {
    return [doubtful(label, tokens, reference)]
  }

  match shape_of(tokens) {
    :single => [look_up(label, tokens, reference)]
    :pair(pair) => read_pair(label, tokens, pair, reference)
    :several => [doubtful(label, tokens, reference)]
  }
}

fn read_pair(label: Str, tokens: [Token], pair: Pair, reference: Reference) -> List<Part> {
  first = resolve(label, pair.first, reference)
  second = resolve(label, pair.second, reference)
  if pair.is_variety and second is :unknown {
    return [look_up(label, pair.first, reference), look_up(label, pair.second, reference)]
  }

  id = agreed_species(first, second) else return [doubtful(label, tokens, reference)]
  [Part { written: text_of(label, tokens), reading: :named(:species(id)) }]
}

fn agreed_species(first: Resolution, second: Resolution) -> SpeciesId? {
  // Both names allow the species, and one of them leaves no choice.
  claim every id: SpeciesId {
    (result == id)
      == ([first, second].has(:species(id)) and every name in [first, second] {
        name == :species(id) or (name is :ambiguous(ids) and ids.has(id))
      })
  }

  if first is :species(id) and second.candidates().has(id) { return id }
  if second is :species(id) and first.candidates().has(id) { return id }
  none
}

// Its names are whatever stands between its marks and joining words.
fn doubtful(label: Str, tokens: [Token], reference: Reference) -> Part {
  var possible = Set<SpeciesId>()
  for name in tokens.split_where(token => token.kind is not :name(_) | :word | :alteration) {
    if not name.is_empty() {
      possible.extend(resolve(label, name, reference).candidates())
    }
  }

  Part { written: text_of(label, tokens), reading: :doubtful(possible.keys().sorted()) }
}

fn look_up(label: Str, tokens: [Token], reference: Reference) -> Part {
  Part { written: text_of(label, tokens), reading: :named(resolve(label, tokens, reference)) }
}

// A name that's spaced as it is in the list comes before one that only has the same words.
fn resolve(label: Str, tokens: [Token], reference: Reference) -> Resolution {
  exact = reference.resolve(text_of(label, tokens))
  if exact is :unknown and tokens is [only] and only.kind is :name(meaning) {
    meaning
  } else {
    exact
  }
}

fn text_of(label: Str, tokens: [Token]) -> Str {
  label[tokens[0].start..tokens[tokens.size - 1].end]
}

pub fn Label.gives_species(self) -> Bool { @parts.any(part => part.species() is not none) }

pub fn Part.is_unresolved(self) -> Bool {
  match @reading {
    :named(:species(_)) | :replaced => false
    :named(:ambiguous(_) | :unknown) | :doubtful(_) => true
  }
}

// The species that an unresolved part could mean.
pub fn Part.candidates(self) -> List<SpeciesId> {
  match @reading {
    :named(:ambiguous(ids)) | :doubtful(ids) => ids
    :named(:species(_) | :unknown) | :replaced => []
  }
}

// The species that the labels count as, in their order.
pub fn species_in(labels: [Label]) -> List<SpeciesId> {
  // A specimen bears just the species that its parts resolve to.
  claim every id: SpeciesId {
    result.has(id)
      == labels.any(label => label.parts.any(part => part.reading == :named(:species(id))))
  }

  // Two names for one species don't make it a specimen with several.
  claim every at, id in result { not result[..at].has(id) }

  Set.of(labels.flat_map(label => label.parts.filter_map(part => part.species()))).keys()
}

fn Part.species(self) -> SpeciesId? {
  if @reading is :named(:species(id)) { id } else { none }
}
