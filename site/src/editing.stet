// The form that's open, and the changes that she can make to her web.
import widgets/dialog
import widgets/toasts
import ./link { Filled, Link, LinkId, MeaningId }
import ./notebook
import ./saving
import ./trail
import ./web { Meaning, Refusal, SeenLink, SeenMeaning }

pub type Form =
  | meaning(MeaningId?)  // With no id, it records a new one.
  | new_link(from: MeaningId?, to: MeaningId?)
  | link(LinkId)
  | reason(SeenLink)

// What she's giving a reason to set aside.
pub type Subject = link(SeenLink) | source(Text)

pub var open_form: Form? = none

pub fn open(form: Form) {
  trail.pin()
  @open_form = form
}

pub fn close() { @open_form = none }

pub table explain(refusal: Refusal) -> Str {
  :meaning_is_gone        => "That meaning has been deleted in another tab."
  :link_is_gone           => "That link has been deleted in another tab."
  :meaning_has_changed    => "That meaning has been changed in another tab. Cancel to see it as it is now."
  :link_has_changed       => "That link has been changed in another tab. Cancel to see it as it is now."
  :its_links_have_changed => "That meaning’s links have been changed in another tab."
  :source_has_changed     => "That source’s links have been changed in another tab, so nothing was changed here."
  :end_has_changed        => "One of these meanings has been changed in another tab. Choose it again."
  :web_has_changed        => "Your web has been changed in another tab."
  :linked_to_itself       => "Choose two different meanings."
}

pub fn add_meaning(meaning: Meaning) -> MeaningId {
  id = notebook.change(it => it.add_meaning(meaning))
  announce("Recorded {notebook.name(id).text()}", kind: :success)
  id
}

pub fn change_meaning(seen: SeenMeaning, meaning: Meaning) {
  notebook.change(it => it.change_meaning(seen, meaning))
}

// Asks first if links would go too, and returns false if she declines.
pub fn remove_meaning(seen: SeenMeaning) -> Bool {
  saving.catch_up()
  notebook.web.check_meaning(seen)
  name = notebook.name(seen.id).text()
  links = notebook.web.links_of(seen.id)
  count = links.size.with_noun("link", "links")
  if not links.is_empty()
      and not await dialog.confirm(
        "Delete {name} and its {count}?",
        detail: "Undo can bring them back, but not after a reload.",
        accept: "Delete them",
        decline: "Keep them",
        is_destructive: true,
      ) {
    return false
  }

  notebook.change(it => it.remove_meaning(seen, links))
  announce("Deleted {name} and {count}. You can undo this")
  true
}

pub fn add_link(link: Link, ends: [SeenMeaning]) {
  id = notebook.change(it => {
    it.check_chosen(ends)
    it.add_link(link)
  })

  report_on(id, "Saved the link")
}

pub fn change_link(seen: SeenLink, link: Link, ends: [SeenMeaning]) {
  notebook.change(it => {
    it.check_chosen(ends)
    it.change_link(seen, link)
  })

  report_on(seen.id, "Saved the link")
}

pub fn remove_link(seen: SeenLink) {
  notebook.change(it => it.remove_link(seen))
  announce("Deleted the link. You can undo this")
}

pub fn set_aside(seen: SeenLink, reason: Filled) {
  notebook.change(it => it.set_reason(seen, reason))
  announce(if seen.link.is_aside() { "Saved the reason" } else { "Set the link aside" })
}

pub fn restore(seen: SeenLink) {
  notebook.change(it => it.set_reason(seen, none))
  report_on(seen.id, "Restored the link")
}

// What she's asked before a change, and told after it.
data Exchange { question: Text, detail: Text, accept: Text, decline: Text, done: Text }

fn on_setting_aside(count: Str, source: Str) -> Exchange {
  Exchange {
    question: "Set aside {count} by “{source}”?",
    detail: "Any that are already aside keep their own reasons, and links that you record later will be in force.",
    accept: "Set them aside",
    decline: "Leave them in force",
    done: "Set {count} aside",
  }
}

fn on_restoring(count: Str, source: Str) -> Exchange {
  Exchange {
    question: "Restore {count} by “{source}”?",
    detail: "Your reasons for setting them aside won’t be kept.",
    accept: "Restore them",
    decline: "Leave them aside",
    done: "Restored {count}",
  }
}

// Sets a whole source aside, or with no reason restores it. Asks first, and returns false if she
// declines.
pub fn set_source_reason(source: Text, reason: Filled?) -> Bool {
  saving.catch_up()
  links = notebook.web.links_by(source)
  is_restoring = reason is none
  count = links.count((_, link) => link.is_aside() == is_restoring).with_noun("link", "links")
  Exchange { question, detail, accept, decline, done } = if is_restoring {
    on_restoring(count, source)
  } else {
    on_setting_aside(count, source)
  }

  if not await dialog.confirm(question, detail: detail, accept: accept, decline: decline) {
    return false
  }

  notebook.change(it => it.set_source_reason(source, links, reason))
  announce(done)
  true
}

fn report_on(link: LinkId, done: Str) {
  match notebook.audit.standing_of(link) {
    :cleared => announce(done, kind: :success)
    :disputed => announce(done, caveat: "it conflicts with others. See Contradictions")
    :unchecked => announce(done, caveat: "it couldn’t be checked against the others")
  }
}

// Every change is announced through this, so that none is called done if it wasn't saved.
fn announce(done: Str, kind: toasts.Kind = :info, caveat: Str? = none) {
  if saving.has_failed {
    also = caveat.map(it => " Also, {it}.") else ""
    toasts.show(
      "This browser couldn’t save that change, so a reload would lose it.{also}",
      kind: :error,
    )
  } else if caveat is some(it) {
    toasts.show("{done}, but {it}.", kind: :warning)
  } else {
    toasts.show("{done}.", kind: kind)
  }
}
