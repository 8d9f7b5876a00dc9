// Saved webs that couldn't be read. Each may be her only copy, so it's kept until she dismisses it.
import json
import ./web { Web }

const web_key = "web"  // This is the key of the notebook's slot.

// A save copies what it can't read to this key, over whatever was there.
const displaced_key = "web.unread"
pub const kept_prefix = "unread/"
const dismissed_key = "dismissed-web"

fn stored(key: Str) -> Text? { Storage.get(:unsent, key) }

pub fn stored_web() -> Text? { stored(web_key) }

fn aside_keys() -> List<Text> {
  Storage.keys(:unsent).filter(key => key.starts_with(kept_prefix) or key == displaced_key)
}

// `doubts_web` saves reading a large web twice, when it's known to be sound.
pub fn find(doubts_web: Bool) -> List<Text> {
  var texts = aside_keys().filter_map(key => stored(key))
  if doubts_web and stored_web() is some(text) and json.try_decode<Web>(text) is none {
    texts.push(text)
  }

  Set.of(texts).keys()
}

// Gives what a save has displaced a key of its own, so that the next such text doesn't replace it.
pub fn keep_displaced() {
  text = stored(displaced_key) else return
  var number = 1
  while stored("{kept_prefix}{number}") is some(other) and other != text { number += 1 }

  // There may be no room for two copies, so the old one goes once the new key is known to fit.
  key = "{kept_prefix}{number}"
  if stored(key) is none and not Storage.set(:unsent, key, "") { return }
  _ = Storage.set(:unsent, displaced_key, none)
  _ = Storage.set(:unsent, key, text)
}

// In case that was a slip, a copy stays in the browser if there's room. Returns whether the text
// was still standing in the place of her web.
pub fn dismiss(text: Str) -> Bool {
  _ = Storage.set(:unsent, dismissed_key, text)
  keys = (aside_keys() + [web_key]).filter(key => stored(key) == text)
  for key in keys { _ = Storage.set(:unsent, key, none) }
  keys.has(web_key)
}
