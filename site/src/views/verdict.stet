// What the trail shows about its first and last terms.
import icons { Icon }
import ../chain { Chain }
import ../notebook
import ../overruled { Overruled }
import ../relation { Possible, Relation }
import ../support { Support, judge }
import ../wording
import ./term { Term }
import ./venn { Venn }

table headline(support: Support) -> Str {
  :equivalent                => "This chain supports a direct translation"
  :partial                   => "This chain supports a translation with a note"
  :distinct                  => "This chain rules out a translation"
  :unsettled or :unsupported => "This chain no longer supports a translation"
  :disputed                  => "This chain rests on a disputed link"
  :unchecked                 => "This chain rests on a link that hasn’t been checked"
}

pub view Verdict(chain: Chain, overruled: Overruled) {
  support = judge(chain, notebook.audit)

  <section class="verdict panel" aria-label="Verdict" data-tone={support.tone}>
    <p class="headline" role="status">
      <Icon
        name={if support.allows_translation { icons.circle_check } else { icons.triangle_alert }}
      />
      {headline(support)}
    </p>
    if support is :disputed | :unchecked { <p class="muted">"Taken alone, it would say that"</p> }
    <Conclusion chain={chain}/>
    <Possibilities possible={chain.possible}/>
    <p class="advice">
      if support == :disputed {
        "Don’t rely on that until the contradiction below is settled."
      } else if support == :unchecked {
        "Don’t rely on that, since your other sources may contradict it."
      } else {
        {wording.advice(notebook.names, chain)}
      }
    </p>
    if overruled.has_stopped {
      <p class="overruled muted">
        "The search for links that weren’t followed stopped at its limit, so the note lists all "
        "that you set aside."
      </p>
    } else if not overruled.links.is_empty() {
      <p class="overruled muted">
        "{overruled.links.size.with_noun("link wasn’t", "links weren’t")} followed. "
        "The note says what you set aside, and why."
      </p>
    }
  </section>
}

view Conclusion(chain: Chain) {
  settled = chain.possible.settled()

  <h2 class="conclusion">
    <span class="first"><Term id={chain.start}/></span>
    " {settled?.phrase else "has no settled relation to"} "
    <span class="last"><Term id={chain.end}/></span>
  </h2>
}

view Possibilities(possible: Possible) {
  <ul class="possibilities" aria-label="The five relations">
    for relation in Relation.all {
      is_possible = possible.has(relation)
      <li class.possible={is_possible}>
        <Venn relation={relation}/>
        if is_possible {
          <span class="label">{relation.name}</span>
        } else {
          <s class="label">{relation.name}</s><span class="sr-only">" is ruled out"</span>
        }
      </li>
    }
  </ul>
}
