// The main screen, where she moves from term to term.
import ../chain { Chain }
import ../finding { Finding }
import ../note { links_not_followed }
import ../notebook
import ../trail
import ./disputes { Dispute }
import ./map { WebMap }
import ./note_draft { NoteDraft }
import ./onward { Onward }
import ./other_routes { OtherRoutes }
import ./picker { Picker }
import ./steps { Steps }
import ./term { Term }
import ./verdict { Verdict }

pub view Explorer(chain: Chain) {
  live finding = Finding(chain, notebook.network, notebook.audit)
  live overruled = links_not_followed(@finding, notebook.whole_network)

  <div class="explorer">
    <div class="column">
      <section class="panel term-web" aria-label="Term web">
        <Ends chain={chain}/>
        <WebMap chain={chain}/>
      </section>
      <Onward chain={chain}/>
      if not chain.hops.is_empty() { <NoteDraft finding={@finding} overruled={@overruled}/> }
    </div>
    <div class="column">
      if chain.hops.is_empty() {
        <Trailhead chain={chain}/>
      } else {
        <Verdict chain={chain} overruled={@overruled}/>
        <Steps chain={chain}/>
        for dispute in @finding.disputes key dispute.link { <Dispute contradiction={dispute}/> }
        if not @finding.other_routes.is_empty() { <OtherRoutes finding={@finding}/> }
      }
    </div>
  </div>
}

view Ends(chain: Chain) {
  var typed_first: Text? = none
  var typed_last: Text? = none

  <div class="pair">
    <Picker
      label="First term"
      chosen={chain.start}
      typed={edit @typed_first}
      on.pick={trail.start_at(value)}
    />
    <Picker
      label="Last term"
      chosen={chain.hops.last()?.to}
      typed={edit @typed_last}
      on.pick={trail.find_way_to(value)}
    />
  </div>
}

view Trailhead(chain: Chain) {
  <section class="panel">
    <h2>"The trail starts at " <Term id={chain.start}/></h2>
    <p class="muted">
      "Hop to a linked term. After each hop, you’ll see what can still be said about the first "
      "term and the last."
    </p>
  </section>
}
