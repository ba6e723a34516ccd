// Says what a label means. A label is what stands between semicolons in the catalog.
import ./reference { Reference, Resolution, SpeciesId }

pub data Label { written: Text, parts: List<Part> }

pub data Part { written: Text, reading: Reading }

pub type Reading = | named(Resolution)

pub fn read(written: Str, reference: Reference) -> Label {
  Label { written, parts: [Part { written, reading: :named(reference.resolve(written)) }] }
}

pub fn Part.is_unresolved(self) -> Bool {
  match @reading {
    :named(:species(_)) => false
    :named(:ambiguous(_) | :unknown) => true
  }
}

// The species that an unresolved part could mean.
pub fn Part.candidates(self) -> List<SpeciesId> {
  match @reading {
    :named(:ambiguous(ids)) => ids
    :named(:species(_) | :unknown) => []
  }
}

// The species that the labels count as, in their order.
pub fn species_in(labels: [Label]) -> List<SpeciesId> {
  // A specimen bears just the species that its parts resolve to.
  claim every id: SpeciesId {
    result.has(id)
      == labels.any(label => label.parts.any(part => part.reading == :named(:species(id))))
  }

  // Two names for one species don't make it a specimen with several.
  claim every at, id in result { not result[..at].has(id) }

  Set.of(labels.flat_map(label => label.parts.filter_map(part => part.species()))).keys()
}

fn Part.species(self) -> SpeciesId? {
  if @reading is :named(:species(id)) { id } else { none }
}
