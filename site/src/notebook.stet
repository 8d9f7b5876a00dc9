// The translator's web, Undo, and what's worked out from the web.
import extra/undo { History }
import ./contradictions { find_contradictions }
import ./link { MeaningId }
import ./names { Name, names_in }
import ./routes { Network }
import ./sample { sample_web }
import ./saving
import ./web { Web }

var history = History<Web>.new(max_steps: 100)

pub live web = saving.web
pub live is_sample = @web == sample_web()
pub live names = names_in(@web)
pub live network = Network(@web.links_in_force())
pub live audit = find_contradictions(@network)
pub live can_undo = @history.can_undo()
pub live can_redo = @history.can_redo()

// This has the links that are aside too, so no conclusion may be drawn from it.
pub live whole_network = Network(@web.links)

pub fn name(id: MeaningId) -> Name { @names[id] }

// Saves a change, as one step for Undo. A change that fails saves nothing.
pub fn change<R: Owned, E>(make_change: fn(edit Web) -> R fails E) -> R fails E {
  saving.catch_up()
  var changed = copy @web
  outcome = make_change(edit changed)
  if changed != @web {
    @history.record(@web)
    saving.save(changed)
  }

  outcome
}

pub fn undo_change() {
  saving.catch_up()
  var earlier = copy @web
  if @history.undo(edit earlier) { saving.save(earlier) }
}

pub fn redo_change() {
  saving.catch_up()
  var later = copy @web
  if @history.redo(edit later) { saving.save(later) }
}

// Undo is forgotten when another tab saves, since it would erase that tab's work.
pub fn forget_history() { @history.clear() }
