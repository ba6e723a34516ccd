// Decides which classes the two class tables show by themselves, and which they join.
import ./catalog { Specimen }
import ./classes { ClassId }
import ./collection { Collection }
import ./tally { Tally }

// What a row of "Holdings by class" stands for, or a column of "Specimens by class and region".
pub type Heading = own(ClassId) | others

pub type Headings {
  pub readonly all: List<Heading>,    // In the order that they're shown.
  pub readonly joined: Set<ClassId>,  // The classes under `:others`, in the rules' order.
}

// Keeps the `limit` classes that have the most specimens, or all of them if there's no limit.
pub fn Headings.of(collection: Collection, limit: Int?) -> Headings {
  unclassified = collection.classes.unclassified()
  named = List.filled_by(unclassified, class => class)
  kept = largest(named, collection.by_class, limit else named.size)
  joined = Set.of(named.filter(class => not kept.has(class)))

  var all = named.filter(class => kept.has(class)).map(class => Heading.own(class))
  if not joined.is_empty() { all.push(:others) }
  all.push(:own(unclassified))
  Headings { all, joined }
}

fn largest(classes: [ClassId], sizes: Tally<ClassId>, limit: Int) -> Set<ClassId> {
  Set.of(classes.sorted_by(class => (-sizes.of(class), class)).first_items(limit))
}

pub fn Headings.for_class(self, class: ClassId) -> Heading {
  if @joined.has(class) { :others } else { :own(class) }
}

// Whether the specimen has a species of any joined class.
pub fn Headings.joins(self, specimen: Specimen, collection: Collection) -> Bool {
  specimen.species.any(id => @joined.has(collection.class_of[id]))
}

// Adding up the joined classes' counts would count a specimen twice if it's in two of them.
pub fn Headings.specimens_under(self, heading: Heading, collection: Collection) -> Int {
  match heading {
    :own(class) => collection.by_class.of(class)
    :others => collection.specimens.count(specimen => @joins(specimen, collection))
  }
}

pub fn Heading.title(self, collection: Collection) -> Text {
  match self {
    :own(class) => collection.classes.names[class]
    :others => "(other classes)"
  }
}
