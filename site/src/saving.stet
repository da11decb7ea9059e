// What every slot needs once a save has failed.

// A slot that has failed to save stops following other tabs, and can't `change` what they've saved
// since. This reads that, so that the two can be put together. It's none if it's damaged.
pub fn read_newest<T: Owned>(key: Str, take default: T, from_text: fn(Str) -> T?) -> T? {
  text = Storage.get(:local, key) else return default
  from_text(text)
}
