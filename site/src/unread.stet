// Saved webs that couldn't be read. Each may be her only copy, so it's kept until she dismisses it.
import json
import storage
import ./stored_web
import ./web { Web }

// A save copies what it can't read to this key, over whatever was there.
const displaced_key = "{stored_web.key}.unread"
const kept_prefix = "unread/"
const dismissed_key = "dismissed-web"

// `slot` is the one that her web is saved through.
pub helper unread_webs(slot: storage.slot<Web>) {
  // The exact text of each.
  pub var texts = find(slot.is_unreadable)
  live other_saves = storage.watch(stored_web.key, on.outside_change: look_again())
  live other_dismissals = storage.watch(kept_prefix, on.outside_change: look_again())

  // After a failed save the slot stops reading, so it can't say whether what's stored is sound.
  pub fn look_again() { @texts = find(slot.is_unreadable or slot.has_failed) }
}

fn stored(key: Str) -> Text? { Storage.get(:unsent, key) }

fn kept_keys() -> List<Text> {
  Storage.keys(:unsent).filter(key => key.starts_with(kept_prefix) or key == displaced_key)
}

// A large web isn't read a second time if it's known to be sound.
fn find(may_be_unreadable: Bool) -> List<Text> {
  var texts = kept_keys().filter_map(key => stored(key))
  if may_be_unreadable and stored_web.text() is some(text) and json.try_decode<Web>(text) is none {
    texts.push(text)
  }

  Set.of(texts).keys()
}

// Runs a save, so that it loses no text that can't be read.
pub fn keep_safe_during(save: fn()) {
  keep_displaced()  // An earlier version of the page may have left a text there.
  save()
  keep_displaced()
}

// Gives what a save has displaced a key of its own, so that the next such text doesn't replace it.
fn keep_displaced() {
  text = stored(displaced_key) else return
  var number = 1
  while stored("{kept_prefix}{number}") is some(other) and other != text { number += 1 }

  // There may be no room for two copies, so the old one goes once the new key is known to fit.
  key = "{kept_prefix}{number}"
  if stored(key) is none and not Storage.set(:unsent, key, "") { return }
  _ = Storage.set(:unsent, displaced_key, none)
  _ = Storage.set(:unsent, key, text)
}

// In case that was a slip, a copy stays in the browser if there's room. Returns whether the text
// was still in the place of her web.
pub fn dismiss(text: Str) -> Bool {
  _ = Storage.set(:unsent, dismissed_key, text)
  keys = (kept_keys() + [stored_web.key]).filter(key => stored(key) == text)
  for key in keys { _ = Storage.set(:unsent, key, none) }
  keys.has(stored_web.key)
}
