// The trail hop by hop, with the source of each and what was still known after it.
import ../chain { Chain }
import ../link { Hop, MeaningId }
import ../notebook
import ../support { breaking_hop, judge }
import ../trail
import ../wording
import ./grounds { EditLink }
import ./term { Term }

pub view Steps(chain: Chain) {
  live break_at = breaking_hop(chain, notebook.audit)

  <section class="panel" aria-labelledby="steps-title" tabindex="-1">
    <h2 id="steps-title">
      "It rests on {chain.hops.size.with_noun("recorded link", "recorded links")}"
    </h2>
    <ol class="steps">
      <li><Stop id={chain.start} is_last={false}/></li>
      for i, stage in chain.stages() key stage.end {
        <li data-tone={judge(stage, notebook.audit).tone}>
          <div class="hop">
            <div class="edit"><EditLink hop={chain.hops[i]}/></div>
            <HopDetails hop={chain.hops[i]}/>
            if @break_at == i and wording.reason_for_break(chain, notebook.audit) is some(reason) {
              <p class="break"><strong>"Support ends here. "</strong>{reason}</p>
            }
          </div>
          <Stop id={stage.end} is_last={stage.end == chain.end}>
            <span class="tag so-far">"so far: {wording.summary(stage.possible)}"</span>
          </Stop>
        </li>
      }
    </ol>
  </section>
}

view Stop(id: MeaningId, is_last: Bool, children: view()) {
  <div class="stop">
    if is_last {
      <Term id={id}/>
    } else {
      <button
        class="plain"
        aria-label="Go back to {notebook.name(id).text()}"
        on.click={trail.go_back_to(id)}
      >
        <Term id={id}/>
      </button>
    }
    children()
  </div>
}

view HopDetails(hop: Hop) {
  link = notebook.web.link(hop.link)
  standing = notebook.audit.standing_of(hop.link)

  <p class="effect">
    <strong>"{hop.relation.effect} the meaning"</strong>" · "<cite>{link.source}</cite>
    if standing != :cleared { " " <span class="tag">{standing.name}</span> }
  </p>
  if not link.remark.is_empty() { <p class="muted">{link.remark}</p> }
}
