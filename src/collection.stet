// The curator's four files, once they've been read, and the counts that every section shares.
import text_search
import ./catalog { Specimen }
import ./classes { ClassId, Classes }
import ./elements { Element }
import ./labels { Mode }
import ./places { PlaceId, Places }
import ./reference { Reference, SpeciesId }
import ./tally { Tally }

pub type Collection {
  pub readonly reference: Reference,
  pub readonly classes: Classes,
  pub readonly places: Places,
  pub readonly specimens: List<Specimen>,
  pub readonly mode: Mode,               // How the specimens' labels were read.
  pub readonly class_of: List<ClassId>,  // By SpeciesId.
  pub readonly by_species: Tally<SpeciesId>,
  pub readonly by_class: Tally<ClassId>,
  pub readonly finds: Tally<(PlaceId, SpeciesId)>,
  pub readonly listed: List<SpeciesId>,  // In alphabetical order, as are the next two.
  pub readonly held: List<SpeciesId>,
  pub readonly missing: List<SpeciesId>,
  possibly_hidden: Set<SpeciesId>,
}

pub fn Collection.new(
  take reference: Reference,
  take classes: Classes,
  take places: Places,
  take specimens: List<Specimen>,
  take mode: Mode,
) -> Collection {
  // What's counted is the catalog's own specimens, unchanged.
  claim identical(result.specimens, old specimens)

  // Each species has one class, which is the one that the rules give it.
  claim result.class_of.size == result.reference.species.size
  claim every id, species in result.reference.species {
    result.class_of[id] == result.classes.classify(species)
  }

  // A specimen counts once under each of its species.
  claim every id: SpeciesId {
    result.by_species.of(id) == result.specimens.count(specimen => specimen.species.has(id))
  }

  // It counts once in a class, however many of its species are in that class.
  claim every class: ClassId {
    result.by_class.of(class)
      == result.specimens.count(specimen => classes_of(specimen, result.class_of).has(class))
  }

  // However many minerals they bear, no class has more specimens than the whole collection.
  claim every class: ClassId { result.by_class.of(class) <= result.specimens.size }

  class_of = reference.species.map(species => classes.classify(species))
  by_species = tally.count(specimens, specimen => specimen.species)
  by_class = tally.count(specimens, specimen => classes_of(specimen, class_of))
  finds = tally.count(specimens, specimen => finds_of(specimen))
  listed = in_alphabetical_order(reference)
  held = listed.filter(id => by_species.of(id) > 0)
  missing = listed.filter(id => by_species.of(id) == 0)
  possibly_hidden = Set.of(specimens.flat_map(specimen => other_candidates(specimen)))
  Collection {
    reference,
    classes,
    places,
    specimens,
    mode,
    class_of,
    by_species,
    by_class,
    finds,
    listed,
    held,
    missing,
    possibly_hidden,
  }
}

fn in_alphabetical_order(reference: Reference) -> List<SpeciesId> {
  List
    .filled_by(reference.species.size, id => id)
    .sorted_by(id => text_search.fold(reference.species[id].name))
}

fn classes_of(specimen: Specimen, class_of: [ClassId]) -> List<ClassId> {
  claim every class: ClassId {
    result.has(class) == specimen.species.any(id => class_of.get(id) == class)
  }

  specimen.species.map(id => class_of[id])
}

// A find is a species at the smallest place that a specimen's locality matches.
fn finds_of(specimen: Specimen) -> List<(PlaceId, SpeciesId)> {
  :place(place) = specimen.origin else return []
  specimen.species.map(id => (place, id))
}

// The species that a specimen's unresolved names could mean, apart from those it's known to bear.
fn other_candidates(specimen: Specimen) -> List<SpeciesId> {
  specimen.labels
    .flat_map(label => label.parts.flat_map(part => part.candidates()))
    .filter(id => not specimen.species.has(id))
}

// Whether the collection may have more of a species than was counted, under an unresolved name.
pub fn Collection.may_be_hidden(self, id: SpeciesId) -> Bool { @possibly_hidden.has(id) }

pub fn Collection.hedged_name(self, id: SpeciesId) -> Text {
  if @may_be_hidden(id) { "{@species_name(id)}*" } else { @species_name(id) }
}

pub fn Collection.species_name(self, id: SpeciesId) -> Str { @reference.species[id].name }

pub fn Collection.class_name(self, id: SpeciesId) -> Str { @classes.names[@class_of[id]] }

pub fn Collection.held_classes(self) -> List<ClassId> { @by_class.keys().sorted() }

pub fn Collection.required_elements(self, id: SpeciesId) -> List<Element> {
  @reference.species[id].chemistry?.composition.required else []
}

pub fn Collection.optional_elements(self, id: SpeciesId) -> List<Element> {
  @reference.species[id].chemistry?.composition.optional else []
}
