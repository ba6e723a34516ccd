// The report's sections on labels that were read in parts, commonest first.
import ./collection { Collection }
import ./input { name_key }
import ./labels { Part }
import ./layout { count, numbers, words }
import ./listings { Listing, is_listed }

pub fn read_in_parts(collection: Collection, top: Int) -> Text {
  found = listings.gather(
    collection.specimens,
    specimen => specimen.labels.filter(label => not label.is_listed and label.gives_species()),
    label => name_key(label.written),
  )

  ranked = listings.ranked(found, label => label.written)
  columns = [words("Label"), numbers("Specimens"), words("Counted as")]
  layout.section("Labels read in parts", layout.ranking(columns, ranked, top, listing => [
    listing.first.written,
    count(listing.specimens.size),
    labels.species_in([listing.first]).map(id => collection.species_name(id)).join(", "),
  ]))
}

pub fn replaced(collection: Collection, top: Int) -> Text {
  ranked = listings.ranked(replaced_parts(collection), part => part.written)
  rows: List<List<Text>> = ranked.map(listing => [
    listing.first.written,
    count(listing.specimens.size),
    listing.first_numbers(collection.specimens, top),
  ])

  columns = [words("Name"), numbers("Specimens"), words("Numbers")]
  layout.section("Replaced minerals", layout.table_of(columns, rows))
}

fn replaced_parts(collection: Collection) -> Map<Text, Listing<Part>> {
  // Each replaced part is listed with its specimen.
  claim every at, specimen in collection.specimens {
    every label in specimen.labels {
      every part in label.parts {
        if part.reading is :replaced { is_listed(result, name_key(part.written), at) }
      }
    }
  }

  listings.gather(
    collection.specimens,
    specimen => specimen.parts_where(part => part.reading is :replaced),
    part => name_key(part.written),
  )
}
