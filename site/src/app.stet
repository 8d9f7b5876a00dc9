import widgets/dialog
import widgets/tabs
import widgets/toasts
import ./editing
import ./notebook
import ./screens { Screen }
import ./trail
import ./views/disputes { Disputes }
import ./views/explorer { Explorer }
import ./views/link_form { LinkForm }
import ./views/link_table { LinkTable }
import ./views/meaning_form { MeaningForm }
import ./views/meaning_table { MeaningTable }
import ./views/notices { EmptyWeb, Notices, SaveWarning }
import ./views/reason_form { ReasonForm }
import ./views/toolbar { Toolbar }
import ./views/venn { Venn }
import ./web { Web }

// Deleting a meaning takes links with it only after she has answered yes.
claim before Web.remove_meaning(_, _, agreed) { agreed.is_empty() or dialog.confirm returned true }

// Nor is a whole source set aside or restored without one.
claim before Web.set_source_reason(_, _, _, _) { dialog.confirm returned true }

view Page() {
  <div class="page">
    <SaveWarning/>
    <header class="masthead">
      <h1><Venn relation={:overlapping}/>"Almost the Same Term"</h1>
      <ScreenTabs/>
      <Toolbar/>
    </header>
    <Notices/>
    <main>
      <tabs.Panel id="screens">
        match screens.current {
          :trail => if trail.walked is some(chain) {
            <Explorer chain={chain}/>
          } else {
            <EmptyWeb/>
          }
          :meanings => <div class="panel listing"><MeaningTable/></div>
          :links => <div class="panel listing"><LinkTable/></div>
          :contradictions => <Disputes/>
        }
      </tabs.Panel>
    </main>
    <OpenForm/>
    <dialog.ConfirmDialog/>
    <toasts.ToastList/>
  </div>
}

view ScreenTabs() {
  <tabs.Tabs
    id="screens"
    aria-label="Screens"
    items={Screen.all}
    selected={screens.current}
    on.select={screens.open(value)}
  >
    view label(screen) {
      {screen.label}
      if screen == :contradictions and not notebook.audit.contradictions.is_empty() {
        " " <span class="tag" data-tone="danger">{notebook.audit.contradictions.size}</span>
      }
    }
  </tabs.Tabs>
}

view OpenForm() {
  match editing.open_form {
    some(:meaning(id)) => <MeaningForm
      id={id}
      on.add={trail.start_at(value)}
      on.close={editing.close()}
    />
    some(:new_link(from, to)) => <LinkForm from={from} to={to} on.close={editing.close()}/>
    some(:link(id)) => <LinkForm id={id} on.close={editing.close()}/>
    some(:reason(seen)) => <ReasonForm subject={:link(seen)} on.close={editing.close()}/>
    none => {}
  }
}
