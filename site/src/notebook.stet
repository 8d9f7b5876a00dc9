// The translator's web as the browser keeps it, and what's worked out from it.
import storage
import extra/undo { History }
import ./contradictions { find_contradictions }
import ./link { MeaningId }
import ./names { Name, names_in }
import ./routes { Network }
import ./sample { sample_web }
import ./unread
import ./web { Web }

var history = History<Web>.new(max_steps: 100)

// The area :unsent outlasts a crash of the browser. Undo is forgotten when another tab saves,
// since it would erase that tab's work.
live store = storage.slot(
  "web",
  sample_web(),
  area: :unsent,
  shows_notice: false,
  on.outside_change: @history.clear(),
)

// A tab whose save has failed keeps its own web, whatever the others save after that.
pub var is_overtaken = false
var stored_at_failure: Text? = none
live other_tabs = storage.watch("web", on.outside_change: hear_of_save())

// The exact text of each saved web that couldn't be read, until she dismisses it.
pub var unread_texts = unread.find(@store.is_unreadable)
live other_dismissals = storage.watch(unread.kept_prefix, on.outside_change: find_unread())

pub live web = @store.value
pub live is_sample = @web == sample_web()
pub live has_save_failed = @store.has_failed
pub live names = names_in(@web)
pub live network = Network(@web.links_in_force())
pub live audit = find_contradictions(@network)
pub live can_undo = @history.can_undo()
pub live can_redo = @history.can_redo()

// This has the links that are aside too, so no conclusion may be drawn from it.
pub live whole_network = Network(@web.links)

pub fn name(id: MeaningId) -> Name { @names[id] }

// A tab that was frozen has missed what the others saved, so this comes before any use of the web
// that replaces it, backs it up or asks her about it.
pub fn catch_up() {
  @store.read_again()
  find_unread()
}

// Saves a change, as one step for Undo. A change that fails saves nothing.
pub fn change<R: Owned, E>(make_change: fn(edit Web) -> R fails E) -> R fails E {
  catch_up()
  var changed = copy @web
  outcome = make_change(edit changed)
  if changed != @web {
    @history.record(@web)
    save(changed)
  }

  outcome
}

pub fn undo_change() {
  catch_up()
  var earlier = copy @web
  if @history.undo(edit earlier) { save(earlier) }
}

pub fn redo_change() {
  catch_up()
  var later = copy @web
  if @history.redo(edit later) { save(later) }
}

pub fn dismiss_unread(text: Text) {
  catch_up()
  showing = copy @web
  if unread.dismiss(text) { save(showing) }
  find_unread()
}

fn save(changed: Web) {
  unread.keep_displaced()  // An earlier version of the page may have left a text there.
  had_failed = @store.has_failed
  @store.set(changed)
  if @store.has_failed and not had_failed { @stored_at_failure = unread.stored_web() }
  unread.keep_displaced()
  find_unread()
  if not @store.has_failed { @is_overtaken = false }
}

fn hear_of_save() {
  look_for_overtaking()
  find_unread()
}

// A tab that's frozen hears nothing, and must still warn before she can make a change.
task keep_looking {
  run while @store.has_failed and not @is_overtaken

  loop {
    await sleep(200ms)
    look_for_overtaking()
  }
}

fn look_for_overtaking() {
  if @store.has_failed and unread.stored_web() is some(text) and text != @stored_at_failure {
    @is_overtaken = true
  }
}

// After a failed save the store stops reading, so it can't say whether what's saved is sound.
fn find_unread() {
  @unread_texts = unread.find(@store.is_unreadable or @store.has_failed)
}
