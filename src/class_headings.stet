// Decides which classes the two class tables show by themselves, and which they join.
import ./catalog { Specimen }
import ./classes { ClassId }
import ./collection { Collection }
import ./tally { Tally }

// What a row of "Holdings by class" stands for, or a column of "Specimens by class and region".
pub type Heading = own(ClassId) | others

pub type Headings {
  pub readonly all: List<Heading>,    // In the order that they're shown.
  pub readonly joined: Set<ClassId>,  // The classes under `:others`, in the rules' order.
}

// Keeps the `limit` classes that have the most specimens, or all of them if there's no limit.
pub fn Headings.of(collection: Collection, limit: Int?) -> Headings {
  spec named_count = collection.classes.names.size - 1

  // Every class in the rules has its own heading or is joined, and never both.
  claim every class in 0..named_count { result.all.has(:own(class)) != result.joined.has(class) }
  claim result.all.has(:others) == not result.joined.is_empty()

  // (no class) is never joined, and comes last.
  claim every class in result.joined { 0 <= class < named_count }
  claim result.all.last() == :own(named_count)

  // Just the classes beyond the limit are joined.
  claim result.joined.size == if limit is some(room) { max(named_count - room, 0) } else { 0 }

  // No class is joined in favor of a smaller one, or of a later one of its own size.
  claim every class in 0..named_count {
    result.joined.has(class)
      or every other in result.joined { outranks(class, other, collection.by_class) }
  }

  unclassified = collection.classes.unclassified()
  named = List.filled_by(unclassified, class => class)
  joined = Set.of(all_but_largest(named, collection.by_class, limit else named.size).sorted())

  var all = named.filter(class => not joined.has(class)).map(class => Heading.own(class))
  if not joined.is_empty() { all.push(:others) }
  all.push(:own(unclassified))
  Headings { all, joined }
}

spec fn outranks(class: ClassId, other: ClassId, sizes: Tally<ClassId>) -> Bool {
  sizes.of(class) > sizes.of(other) or (sizes.of(class) == sizes.of(other) and class < other)
}

fn all_but_largest(classes: [ClassId], sizes: Tally<ClassId>, limit: Int) -> List<ClassId> {
  claim result.size == max(classes.size - limit, 0)
  claim every class in result { classes.has(class) }
  claim if classes.all_distinct(class => class) { result.all_distinct(class => class) }
  claim every class in classes {
    result.has(class) or every other in result { outranks(class, other, sizes) }
  }

  ranked = classes.sorted_by(class => (-sizes.of(class), class))
  ranked[min(limit, ranked.size)..]
}

pub fn Headings.for_class(self, class: ClassId) -> Heading {
  if @joined.has(class) { :others } else { :own(class) }
}

// Whether the specimen has a species of any joined class.
pub fn Headings.joins(self, specimen: Specimen, collection: Collection) -> Bool {
  claim result == any id in specimen.species {
    collection.class_of.get(id) is some(class) and @joined.has(class)
  }

  specimen.species.any(id => @joined.has(collection.class_of[id]))
}

// Adding up the joined classes' counts would count a specimen twice if it's in two of them.
pub fn Headings.specimens_under(self, heading: Heading, collection: Collection) -> Int {
  // A kept class has the collection's own count, whatever is joined.
  claim if heading is :own(class) { result == collection.by_class.of(class) }

  // The joined classes never have more specimens than the whole collection.
  claim if heading is :others { result <= collection.specimens.size }
  claim if heading is :others {
    result == collection.specimens.count(specimen => @joins(specimen, collection))
  }

  match heading {
    :own(class) => collection.by_class.of(class)
    :others => collection.specimens.count(specimen => @joins(specimen, collection))
  }
}

pub fn Heading.title(self, collection: Collection) -> Text {
  match self {
    :own(class) => collection.classes.names[class]
    :others => "(other classes)"
  }
}
