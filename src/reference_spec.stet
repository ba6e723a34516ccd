// What the names in the reference list mean, stated for the claims in reference.stet.
part of reference

// Whether a name in `refers to` means this row. If a species has the name, it means no other row.
spec fn is_meant(entries: [Entry], key: Text, row: Int) -> Bool {
  entry = entries.get(row) else return false
  is_current = any other in entries { other.status is :species and other.name.key == key }
  entry.name.key == key and (entry.status is :species or not is_current)
}

spec fn refers(entries: [Entry], from: Int, to: Int) -> Bool {
  opaque
  entry = entries.get(from) else return false
  any target in entry.refers_to { is_meant(entries, target.key, to) }
}

spec fn is_named(entries: [Entry], key: Text, row: Int) -> Bool {
  entries.get(row) is some(entry) and entry.name.key == key
}

// Whether `rows` has each row with this name, and each row that one of its own refers to.
spec fn is_closed(entries: [Entry], key: Text, rows: Set<Int>) -> Bool {
  (every row: Int {
    if is_named(entries, key, row) { rows.has(row) }
  })
    and every from in rows {
      every to: Int {
        if refers(entries, from, to) { rows.has(to) }
      }
    }
}

spec fn are_links_of(links: [List<Int>], entries: [Entry]) -> Bool {
  links.size == entries.size and every from, rows in links {
    every to: Int { rows.has(to) == refers(entries, from, to) }
  }
}

// A name leads to a row if following references from that name can't avoid it.
spec fn leads_to(entries: [Entry], key: Text, row: Int) -> Bool {
  opaque
  every rows: Set<Int> {
    if is_closed(entries, key, rows) { rows.has(row) }
  }
}

// A species' id is the number of species above it.
spec fn id_at(entries: [Entry], row: Int) -> Int {
  entries.first_items(max(row, 0)).count(entry => entry.status is :species)
}

spec fn could_be(entries: [Entry], key: Text, id: SpeciesId) -> Bool {
  any row, entry in entries {
    entry.status is :species and id_at(entries, row) == id and leads_to(entries, key, row)
  }
}

spec fn could_be_group(entries: [Entry], key: Text) -> Bool {
  any row, entry in entries { entry.status is :group and leads_to(entries, key, row) }
}

// Whether the name leads to this species, and to no other species and no group.
spec fn can_only_be(entries: [Entry], key: Text, id: SpeciesId) -> Bool {
  opaque
  not could_be_group(entries, key)
    and every other: SpeciesId { could_be(entries, key, other) == (other == id) }
}

// The last part rules out a lone species that's there twice, and so looks like several.
spec fn Meaning.is_of(self, key: Text, entries: [Entry]) -> Bool {
  @is_group == could_be_group(entries, key)
    and (every id: SpeciesId { @candidates.has(id) == could_be(entries, key, id) })
    and (@candidates.size < 2 or @candidates[0] != @candidates[1])
}

spec fn are_meanings_of(meanings: Map<Text, Meaning>, entries: [Entry]) -> Bool {
  (every key: Text {
    meanings.has(key) == any entry in entries { entry.name.key == key }
  }) and every key, meaning in meanings { meaning.is_of(key, entries) }
}

spec fn is_index_of(rows_named: Map<Text, List<Int>>, entries: [Entry]) -> Bool {
  (every row, entry in entries {
    rows_named.get(entry.name.key) is some(rows) and rows.has(row)
  })
    and every key, rows in rows_named {
      rows.size > 0
        and every row in rows { 0 <= row < entries.size and entries[row].name.key == key }
    }
}

proof fn ids_are_listed(meanings: Map<Text, Meaning>, entries: [Entry]) {
  require are_meanings_of(meanings, entries)
  claim every _, meaning in meanings {
    every id in meaning.candidates { 0 <= id < entries.count(entry => entry.status is :species) }
  }

  prove every row, entry in entries {
    if entry.status is :species {
      0 <= id_at(entries, row) < entries.count(each => each.status is :species)
    }
  }
}

proof fn resolves_if_certain(meanings: Map<Text, Meaning>, entries: [Entry]) {
  require are_meanings_of(meanings, entries)
  claim every key: Text, id: SpeciesId {
    can_only_be(entries, key, id)
      == (meanings.get(key) is some(meaning)
        and not meaning.is_group
        and meaning.candidates is [only]
        and only == id)
  } by {
    // A name that no row has leads nowhere.
    if not meanings.has(key) {
      prove is_closed(entries, key, Set<Int>())
      prove not could_be(entries, key, id)
    }
  }
}
