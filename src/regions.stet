// The report's holdings by region, and by class within each region.
import ./catalog { Specimen }
import ./class_headings { Headings }
import ./classes { ClassId }
import ./collection { Collection }
import ./layout { IndentedRow, count, numbers, words }
import ./places { PlaceId, lies_in }
import ./tally { Tally }

// A region is a place in the outline's top levels. It holds all that's found inside it.
pub type Regions {
  pub readonly all: List<PlaceId>,
  pub readonly specimens: Tally<PlaceId>,
  pub readonly species: Tally<PlaceId>,
  pub readonly by_class: Tally<(PlaceId, ClassId)>,
  unplaced_specimens: Int,
  unplaced_species: Int,  // How many species those specimens bear.
  depth: Int,
}

pub fn Regions.of(collection: Collection, depth: Int) -> Regions {
  // A specimen counts once in each of its regions.
  claim every region: PlaceId {
    result.specimens.of(region)
      == collection.specimens.count(each => regions_of(each, collection, depth).has(region))
  }

  places = collection.places.all
  held = tally.count(collection.specimens, specimen => {
    regions_of(specimen, collection, depth)
      .flat_map(region => specimen.species.map(id => (region, id)))
  })

  unplaced = collection.specimens.filter_map(specimen => {
    if specimen.origin is :place(_) { none } else { specimen.species }
  })

  Regions {
    all: List.filled_by(places.size, id => id).filter(id => places[id].depth <= depth),
    specimens: tally.count(collection.specimens, each => regions_of(each, collection, depth)),
    species: tally.count(held.keys(), ((region, _)) => [region]),
    by_class: tally.count(collection.specimens, specimen => {
      regions_of(specimen, collection, depth)
        .flat_map(region => specimen.species.map(id => (region, collection.class_of[id])))
    }),
    unplaced_specimens: unplaced.size,
    unplaced_species: Set.of(unplaced.flat_map(species => species)).size,
    depth,
  }
}

fn regions_of(specimen: Specimen, collection: Collection, depth: Int) -> List<PlaceId> {
  // Those are its place and the places around that, down to the depth. With no place, it has none.
  claim every region: PlaceId {
    result.has(region)
      == (specimen.origin is :place(place)
        and lies_in(collection.places.all, place, region)
        and collection.places.all.get(region) is some(outer)
        and outer.depth <= depth)
  }

  :place(place) = specimen.origin else return []
  collection.places.lineage(place).filter(each => collection.places.all[each].depth <= depth)
}

// The regions that have any specimens, in the outline's order.
pub fn Regions.represented(self) -> List<PlaceId> { @all.filter(id => @specimens.of(id) > 0) }

fn region_row(collection: Collection, region: PlaceId, take counts: List<Text>) -> IndentedRow {
  place = collection.places.all[region]
  IndentedRow { level: place.depth - 1, cells: [place.name] + counts }
}

pub fn by_region(collection: Collection, regions: Regions) -> Text {
  total = collection.specimens.size
  var rows = regions.represented().map(region => region_row(collection, region, [
    count(regions.specimens.of(region)),
    layout.percent(regions.specimens.of(region), total),
    count(regions.species.of(region)),
  ]))

  if regions.unplaced_specimens > 0 {
    cells: List<Text> = [
      "(no place)",
      count(regions.unplaced_specimens),
      layout.percent(regions.unplaced_specimens, total),
      count(regions.unplaced_species),
    ]
    rows.push(IndentedRow { level: 0, cells })
  }

  columns = [words("Region"), numbers("Specimens"), numbers("Share"), numbers("Species")]
  layout.section("Holdings by region", layout.indented_table(columns, rows))
}

pub fn by_class_and_region(collection: Collection, regions: Regions, headings: Headings) -> Text {
  shown = headings.all.filter(heading => headings.specimens_under(heading, collection) > 0)
  others = joined_by_region(collection, headings, regions.depth)
  rows = regions.represented().map(region => {
    region_row(collection, region, shown.map(heading => match heading {
      :own(class) => count(regions.by_class.of((region, class)))
      :others => count(others.of(region))
    }))
  })

  columns = [words("Region")] + shown.map(heading => numbers(heading.title(collection)))
  layout.section("Specimens by class and region", layout.wide_table(columns, rows))
}

fn joined_by_region(collection: Collection, headings: Headings, depth: Int) -> Tally<PlaceId> {
  // A specimen counts once in each of its regions, however many joined classes it's in.
  claim every region: PlaceId {
    result.of(region) == collection.specimens.count(each => {
      headings.joins(each, collection) and regions_of(each, collection, depth).has(region)
    })
  }

  tally.count(collection.specimens, specimen => {
    if headings.joins(specimen, collection) { regions_of(specimen, collection, depth) } else { [] }
  })
}
