// Watching for another tab's save, after one of this tab's has failed. From then on this tab keeps
// its own web, so its next save would replace the other's work.
import storage
import ./stored_web

// `behind` has what the browser held when the first save failed.
type Position = saved | behind(stored: Text?) | overtaken

var position = Position.saved
live other_tabs = storage.watch(stored_web.key, on.outside_change: look())

pub live is_overtaken = @position == :overtaken

// This follows every save, whether or not it worked.
pub fn note_save(has_failed: Bool) {
  if not has_failed {
    @position = :saved
  } else if @position == :saved {
    @position = :behind(stored_web.text())
  }
}

// A tab that's frozen hears nothing, and must still warn before she can make a change.
task keep_looking {
  run while @position is :behind(_)

  loop {
    await sleep(200ms)
    look()
  }
}

fn look() {
  if @position is :behind(stored) and stored_web.text() is some(text) and text != stored {
    @position = :overtaken
  }
}
