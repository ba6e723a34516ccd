// Puts the report's sections together.
import ./class_headings { Headings }
import ./collection { Collection }
import ./element_holdings
import ./gaps
import ./holdings
import ./label_sections
import ./regions { Regions }
import ./standouts
import ./unresolved

pub fn write(collection: Collection, depth: Int, top: Int, class_limit: Int?) -> Text {
  counts = Regions.of(collection, depth)
  headings = Headings.of(collection, class_limit)
  var sections: List<Text> = [
    holdings.overview(collection),
    holdings.by_class(collection, headings),
    regions.by_region(collection, counts),
    regions.by_class_and_region(collection, counts, headings),
    standouts.richest_places(collection, top),
    standouts.most_repeated(collection, top),
    standouts.repeats_from_one_place(collection, top),
    standouts.sole_examples(collection),
    gaps.in_classes(collection, top),
    gaps.in_elements(collection, top),
    gaps.in_regions(collection, counts, top),
    gaps.in_classes_by_region(collection, counts, top),
    element_holdings.by_element(collection),
    holdings.by_species(collection),
  ]

  if collection.mode is :in_parts(_) {
    sections.push(label_sections.read_in_parts(collection, top))
    sections.push(label_sections.replaced(collection, top))
  }

  sections.append([
    unresolved.names(collection, top),
    unresolved.localities(collection, top),
    unresolved.entries(collection),
  ])

  sections.join("\n")
}
