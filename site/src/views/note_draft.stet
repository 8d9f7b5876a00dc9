import icons { Icon }
import json { Json }
import storage
import widgets/toasts
import ../finding { Finding }
import ../full_note { FullNote, draft_full_note }
import ../note_phrases { Language }
import ../notebook
import ../overruled { Overruled }
import ../short_note { draft_short_note }

table Length | label: Str {
  full       | "Full"
  short      | "Short"
}

Length is Json

live language = storage.slot("note-language", Language.english)
live length = storage.slot("note-length", Length.full)

action copy_note(text: Text) {
  skip if running

  if await Clipboard.write(text) {
    toasts.show("The note is copied.", kind: :success)
  } else {
    toasts.show("This browser wouldn’t copy the note. Select its text instead.", kind: :error)
  }
}

pub view NoteDraft(finding: Finding, overruled: Overruled) {
  live full = draft_full_note(notebook.web, notebook.names, finding, overruled, @language.value)
  live short = draft_short_note(notebook.web, notebook.names, finding, overruled, @language.value)
  live text = match @length.value {
    :full => @full.text()
    :short => @short.text()
  }

  <section class="note panel" aria-labelledby="note-title">
    <header>
      <h2 id="note-title">"Draft of a translator’s note"</h2>
      <div class="row">
        <div class="segmented" role="group" aria-label="Language of the note">
          for choice in Language.all {
            <button aria-pressed={choice == @language.value} on.click={@language.set(choice)}>
              {choice.label}
            </button>
          }
        </div>
        <div class="segmented" role="group" aria-label="Length of the note">
          for choice in Length.all {
            <button aria-pressed={choice == @length.value} on.click={@length.set(choice)}>
              {choice.label}
            </button>
          }
        </div>
        <button on.click={copy_note(@text)}><Icon name={icons.clipboard}/>"Copy note"</button>
      </div>
    </header>
    <blockquote lang={@language.value.code}>
      match @length.value {
        :full => <FullText note={@full}/>
        :short => <p class="short"><strong>{@short.language.heading}</strong>" {@short.body()}"</p>
      }
    </blockquote>
  </section>
}

view FullText(note: FullNote) {
  <p class="opening"><strong>{note.language.heading}</strong>" {note.opening}"</p>
  <p>{note.definitions}</p>
  <div class="basis">
    <strong>{note.language.basis}</strong>
    <ol>
      for i, line in note.basis key i { <li>{line}</li> }
    </ol>
  </div>
  if not note.not_followed.is_empty() {
    <div class="not-followed">
      <strong>{note.not_followed_heading}</strong>
      <ol>
        for i, line in note.not_followed key i { <li>{line}</li> }
      </ol>
    </div>
  }
}
