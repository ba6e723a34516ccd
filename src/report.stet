// Puts the report's sections together.
import ./collection { Collection }
import ./holdings

pub fn write(collection: Collection) -> Text {
  [
    holdings.overview(collection),
    holdings.by_class(collection),
    holdings.by_species(collection),
  ].join("\n")
}
