// The report's sections on labels that were read in parts, commonest first.
import ./collection { Collection }
import ./input { name_key }
import ./labels
import ./layout { count, numbers, words }
import ./listings

pub fn read_in_parts(collection: Collection, top: Int) -> Text {
  found = listings.gather(
    collection.specimens,
    specimen => specimen.labels.filter(label => not label.is_listed and label.gives_species()),
    label => name_key(label.written),
  )

  ranked = listings.ranked(found, label => label.written)
  columns = [words("Label"), numbers("Specimens"), words("Counted as")]
  layout.section("Labels read in parts", layout.ranking(columns, ranked, top, listing => [
    listing.first.written,
    count(listing.specimens.size),
    labels.species_in([listing.first]).map(id => collection.species_name(id)).join(", "),
  ]))
}
