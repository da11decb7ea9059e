// Keeps values in the browser, where every tab shares them. Whatever the value, a save that fails
// leads to the same three things.
//
// - The notice appears, even if it has been dismissed before. It goes once every value that it's
//   about has been saved.
// - The value stands in this tab alone, which stops following what other tabs save under its key.
// - The next change is made to the newest saved value, so that theirs isn't lost. This tab's would
//   be, so that change has to put in whatever is still unsaved.
import json { Json }
import storage

// What has failed to save since the notice was last dismissed, by its key in storage.
var failed_keys = Set<Text>()

// Stet's own notice comes only once for a run of failures, so the page draws this in its place.
pub view SaveNotice() {
  if @failed_keys.is_empty() { return }

  <div class="save-notice" role="alert">
    <p>"Your changes couldn't be saved on this device."</p>
    <button on.click={@failed_keys = Set<Text>()}>"Dismiss"</button>
  </div>
}

// Stet can't see a key that's passed through here, so it's saving.tests that stops one from being
// renamed.
pub helper slot<T: Json + Copy + Owned>(
  key: Str,
  default: T,
  from_text: fn(Str) -> T?,
  to_text: fn(T) -> Text,
) {
  live stored =
    storage.slot(key, default, from_text: from_text, to_text: to_text, shows_notice: false)

  pub live value = @stored.value
  pub live is_unreadable = @stored.is_unreadable
  pub live has_failed = @stored.has_failed

  pub fn read_again() { @stored.read_again() }

  // Saves this in place of whatever any tab has saved.
  pub fn set(chosen: T) {
    @stored.set(chosen)
    update_notice()
  }

  // Changes the newest saved value, and returns what `make_change` does.
  pub fn change<R: Owned>(make_change: pure fn(edit T) -> R) -> R {
    answer = if @has_failed { catch_up(make_change) } else { @stored.change(make_change) }
    update_notice()
    answer
  }

  // Tries a failed save again. If there's still no room, nothing new has been left unsaved, so the
  // notice isn't repeated.
  pub fn save_late(add_unsaved: pure fn(edit T)) {
    if not @has_failed { return }
    catch_up(add_unsaved)
    if not @has_failed { update_notice() }
  }

  // If the saved text is damaged, this tab's own value is the newest that's left.
  fn catch_up<R: Owned>(make_change: pure fn(edit T) -> R) -> R {
    var newest = match Storage.get(:local, key) {
      some(text) => from_text(text) else copy @value
      none => copy default
    }

    answer = make_change(edit newest)
    @stored.set(newest)
    answer
  }

  fn update_notice() {
    if @has_failed { @failed_keys.add(key) } else { @failed_keys.swap_remove(key) }
  }
}

// A choice that's on until it's first toggled.
pub helper switch(key: Str) {
  live saved = slot(key, true, json.try_decode<Bool>, json.encode<Bool>)

  pub live is_on = @saved.value
  pub fn toggle() { @saved.set(not @is_on) }
}
