// Keeping her web in the browser. Two things can go wrong there, and each has a file of its own:
// what's saved may be unreadable (unread.stet), and a save may fail (overtaking.stet).
import storage
import ./notebook
import ./overtaking
import ./sample { sample_web }
import ./stored_web
import ./unread { unread_webs }
import ./web { Web }

// The area :unsent outlasts a crash of the browser.
live slot = storage.slot(
  stored_web.key,
  sample_web(),
  area: :unsent,
  shows_notice: false,
  on.outside_change: notebook.forget_history(),
)

live unreadable = unread_webs(@slot)

pub live web = @slot.value
pub live has_failed = @slot.has_failed
pub live unread_texts = @unreadable.texts

// A tab that was frozen has missed what the others saved, so this comes before any use of the web
// that replaces it, backs it up or asks her about it.
pub fn catch_up() {
  @slot.read_again()
  @unreadable.look_again()
}

pub fn save(changed: Web) {
  unread.keep_safe_during(() => @slot.set(changed))
  @unreadable.look_again()
  overtaking.note_save(@slot.has_failed)
}

pub fn dismiss_unread(text: Text) {
  catch_up()
  showing = copy @web
  if unread.dismiss(text) { save(showing) }
  @unreadable.look_again()
}
