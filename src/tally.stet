// Counts things under many headings at once, such as specimens under their classes. An item may
// give one heading twice, and still counts once there. A single total, such as the specimens with
// no place, runs no such risk, and is a plain `count` of the list.

pub type Tally<K: Key> { counts: Map<K, Int> }

pub fn Tally.of(self, key: K) -> Int { @counts.get(key) else 0 }

// The headings that have anything under them, in the order that they were first seen.
pub fn Tally.keys<K: Key + Copy>(self) -> List<K> { @counts.keys() }

pub fn count<T, K: Key + Copy + Owned>(items: [T], headings: pure fn(T) -> List<K>) -> Tally<K> {
  // An item counts once under each of its headings, however often it gives that heading.
  claim every key: K {
    result.of(key) == items.count(item => headings(item).has(key))
  }

  var counts = Map<K, Int>()
  for at, item in items {
    invariant every key: K {
      (counts.get(key) else 0) == items[..at].count(each => headings(each).has(key))
    }

    add_once(edit counts, headings(item))
  }

  Tally { counts }
}

fn add_once<K: Key + Copy + Owned>(edit counts: Map<K, Int>, keys: [K]) {
  claim every key: K {
    (counts.get(key) else 0) == ((old counts).get(key) else 0) + if keys.has(key) { 1 } else { 0 }
  }

  for key in Set.of(keys) { counts.get_or_insert(key, 0) += 1 }
}

test "a word counts once under each of its letters" {
  letters = count(["anna", "", "ban"], word => copy word.bytes)
  expect letters.of('a') == 2 and letters.of('b') == 1 and letters.of('z') == 0
  expect letters.keys() == ['a', 'n', 'b']
}
