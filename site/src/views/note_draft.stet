import icons { Icon }
import storage
import widgets/toasts
import ../finding { Finding }
import ../link { LinkId }
import ../note { draft_note }
import ../note_phrases { Language, not_followed_heading }
import ../notebook

live language = storage.slot("note-language", Language.english)

action copy_note(text: Text) {
  skip if running

  if await Clipboard.write(text) {
    toasts.show("The note is copied.", kind: :success)
  } else {
    toasts.show("This browser wouldn’t copy the note. Select its text instead.", kind: :error)
  }
}

pub view NoteDraft(finding: Finding, overruled: [LinkId]) {
  live draft = draft_note(notebook.web, notebook.names, finding, overruled, @language.value)

  <section class="note panel" aria-labelledby="note-title">
    <header>
      <h2 id="note-title">"Draft of a translator’s note"</h2>
      <div class="segmented" role="group" aria-label="Language of the note">
        for choice in Language.all {
          <button aria-pressed={choice == @draft.language} on.click={@language.set(choice)}>
            {choice.label}
          </button>
        }
      </div>
      <button on.click={copy_note(@draft.text())}><Icon name={icons.clipboard}/>"Copy note"</button>
    </header>
    <blockquote lang={@draft.language.code}>
      <p class="opening"><strong>{@draft.language.heading}</strong>" {@draft.opening}"</p>
      <p>{@draft.definitions}</p>
      <div class="basis">
        <strong>{@draft.language.basis}</strong>
        <ol>
          for i, line in @draft.basis key i { <li>{line}</li> }
        </ol>
      </div>
      if not @draft.not_followed.is_empty() {
        <div class="not-followed">
          <strong>{not_followed_heading(@draft.language)}</strong>
          <ol>
            for i, line in @draft.not_followed key i { <li>{line}</li> }
          </ol>
        </div>
      }
    </blockquote>
  </section>
}
