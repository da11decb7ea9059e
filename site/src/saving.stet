// What happens once a save has failed. Stet's own notice comes only once for a run of failures, so
// every slot turns that off and reports here.

// What has failed to save since the notice was last dismissed, by its key in storage.
var failed_keys = Set<Text>()

pub fn report(key: Str, has_failed: Bool) {
  if has_failed { @failed_keys.add(key) } else { @failed_keys.swap_remove(key) }
}

pub view SaveNotice() {
  if @failed_keys.is_empty() { return }

  <div class="save-notice" role="alert">
    <p>"Your changes couldn't be saved on this device."</p>
    <button on.click={@failed_keys = Set<Text>()}>"Dismiss"</button>
  </div>
}

// A slot that has failed to save stops following other tabs, and can't `change` what they've saved
// since. This reads that, so that the two can be put together. It's none if it's damaged.
pub fn read_newest<T: Owned>(key: Str, take default: T, from_text: fn(Str) -> T?) -> T? {
  text = Storage.get(:local, key) else return default
  from_text(text)
}
