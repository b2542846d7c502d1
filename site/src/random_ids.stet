// Ids are drawn at random, so that two tabs can each add a record without agreeing on a number.

pub fn draw() -> Int { Random.below(1_000_000_000_000) }

// An id that's drawn once for each browser, and kept there under this key.
pub fn kept(key: Str) -> Int {
  if Storage.get(:local, key)?.to_int() is some(found) { return found }
  id = draw()
  _ = Storage.set(:local, key, "{id}")
  id
}
