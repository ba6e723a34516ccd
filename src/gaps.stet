// The report's sections on what the curator lists and doesn't hold, largest first.
import ./classes { ClassId }
import ./collection { Collection }
import ./elements
import ./layout { count, numbers, words }
import ./places { PlaceId }
import ./reference { SpeciesId }
import ./regions { Regions }
import ./tally

// Names the first few of some missing species.
fn some_names(collection: Collection, species: [SpeciesId], top: Int) -> Text {
  layout.first_few(species, top, id => collection.hedged_name(id))
}

pub fn in_classes(collection: Collection, top: Int) -> Text {
  missing = collection.missing
  by_class = missing.group_by(id => collection.class_of[id])
  ranked = by_class.keys().sorted_by(class => (-by_class[class].size, class))
  columns = [words("Class"), numbers("Missing"), words("Species")]
  body = layout.ranking(columns, ranked, top, class => [
    collection.classes.names[class],
    count(by_class[class].size),
    some_names(collection, by_class[class], top),
  ])

  note = if missing.any(id => collection.may_be_hidden(id)) {
    "* The collection may already have this species, under an ambiguous name.\n"
  } else {
    ""
  }

  layout.section("Gaps: missing species", body + note)
}

// An element that's only optional in a held species is still a gap, as the specimen may have none.
pub fn in_elements(collection: Collection, top: Int) -> Text {
  missing = collection.missing
  covered = Set.of(collection.held.flat_map(id => collection.required_elements(id)))
  wanted = tally.count(missing, id => collection.required_elements(id))
  ranked = wanted.keys()
    .filter(element => not covered.has(element))
    .sorted_by(element => (-wanted.of(element), element))

  columns = [words("Element"), numbers("Missing"), words("Species that require it")]
  body = layout.ranking(columns, ranked, top, element => [
    elements.symbol(element),
    count(wanted.of(element)),
    some_names(
      collection,
      missing.filter(id => collection.required_elements(id).has(element)),
      top,
    ),
  ])

  layout.section("Gaps: elements that no held species requires", body)
}

// An empty region stands for all those inside it, and the more places it has, the larger the gap.
pub fn in_regions(collection: Collection, regions: Regions, top: Int) -> Text {
  places = collection.places
  sizes =
    tally.count(places.all, place => if place.parent is some(id) { places.lineage(id) } else { [] })
  ranked = regions.all
    .filter(region => is_outermost_gap(collection, region, id => regions.specimens.of(id)))
    .sorted_by(region => -sizes.of(region))

  columns = [words("Region"), numbers("Places inside")]
  body = layout.ranking(columns, ranked, top, id => [places.full_name(id), count(sizes.of(id))])
  layout.section("Gaps: regions with no specimens", body)
}

// A class's absence says more in a well-collected region, and more if it's common elsewhere.
pub fn in_classes_by_region(collection: Collection, regions: Regions, top: Int) -> Text {
  classes = collection.held_classes().filter(class => class != collection.classes.unclassified())
  var empty = List<(PlaceId, ClassId)>()
  for region in regions.represented() {
    for class in classes {
      if is_outermost_gap(collection, region, id => regions.by_class.of((id, class))) {
        empty.push((region, class))
      }
    }
  }

  ranked = empty.sorted_by(((region, class)) => -expected(collection, regions, region, class))
  columns = [words("Region"), words("Class"), numbers("Expected")]
  body = layout.ranking(columns, ranked, top, ((region, class)) => [
    collection.places.full_name(region),
    collection.classes.names[class],
    expected(collection, regions, region, class).to_fixed(1),
  ])

  note = "Expected is how many specimens the region would have, at the whole collection's rate.\n"
  layout.section(
    "Gaps: classes that a region lacks",
    body + if empty.is_empty() { "" } else { note },
  )
}

fn expected(collection: Collection, regions: Regions, region: PlaceId, class: ClassId) -> F64 {
  F64(regions.specimens.of(region) * collection.by_class.of(class)) / F64(collection.specimens.size)
}

// Whether a region has nothing, and isn't just part of a larger one that has nothing.
fn is_outermost_gap(collection: Collection, region: PlaceId, held_in: fn(PlaceId) -> Int) -> Bool {
  if held_in(region) > 0 { return false }
  parent = collection.places.all[region].parent else return true
  held_in(parent) > 0
}
