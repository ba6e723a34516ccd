// Merges what the catalog says on many specimens into the rows of a list.
import ./catalog { Specimen }
import ./layout

// One wording in the catalog, as it was first spelled, with the positions of its specimens.
pub data Listing<T> { first: T, specimens: List<Int> = [] }

pub spec fn is_listed<K: Key, T>(listings: Map<K, Listing<T>>, key: K, specimen: Int) -> Bool {
  listings.get(key) is some(listing) and listing.specimens.has(specimen)
}

pub fn gather<K: Key + Copy + Owned, T: Copy + Owned>(
  specimens: [Specimen],
  items_of: pure fn(Specimen) -> List<T>,
  key_of: pure fn(T) -> K,
) -> Map<K, Listing<T>> {
  // A key's listing has just the specimens that have an item with that key.
  claim every key: K, at: Int {
    is_listed(result, key, at)
      == (specimens.get(at) is some(specimen)
        and any item in items_of(specimen) { key_of(item) == key })
  }

  var listings = Map<K, Listing<T>>()
  for position, specimen in specimens {
    add_specimen(edit listings, position, items_of(specimen), key_of)
  }

  listings
}

fn add_specimen<K: Key + Copy + Owned, T: Copy + Owned>(
  edit listings: Map<K, Listing<T>>,
  position: Int,
  items: [T],
  key_of: pure fn(T) -> K,
) {
  claim every key: K, at: Int {
    is_listed(listings, key, at)
      == (is_listed(old listings, key, at)
        or (at == position and any item in items { key_of(item) == key }))
  }

  for done, item in items {
    invariant every key: K, at: Int {
      is_listed(listings, key, at)
        == (is_listed(old listings, key, at)
          or (at == position and any each in items[..done] { key_of(each) == key }))
    }

    edit listing = listings.get_or_insert(key_of(item), Listing { first: item })
    if listing.specimens.last() != position { listing.specimens.push(position) }
  }
}

// Puts the commonest first.
pub fn ranked<K: Key, T: Copy + Owned>(
  listings: Map<K, Listing<T>>,
  wording_of: fn(T) -> Text,
) -> List<Listing<T>> {
  listings.values().sorted_by(listing => (-listing.specimens.size, wording_of(listing.first)))
}

pub fn Listing.first_numbers(self, catalog: [Specimen], top: Int) -> Text {
  layout.first_few(@specimens, top, at => catalog[at].number)
}
