import ../finding { Finding }
import ../trail
import ../wording { summary }
import ./grounds { Grounds }

pub view OtherRoutes(finding: Finding) {
  <section class="other-routes panel">
    <h2>"Your other links say more: {summary(finding.possible())}"</h2>
    if finding.grounds().size > 1 {
      <p class="muted">
        "That is all that’s left when your trail and these links are taken together."
      </p>
    }
    for i, route in finding.other_routes key i {
      <header>
        <p class="leaves">"This route leaves only: " <strong>{summary(route.possible)}</strong></p>
        <button class="small" on.click={trail.show(route)}>"Follow this route"</button>
      </header>
      <Grounds hops={route.hops}/>
    }
  </section>
}
