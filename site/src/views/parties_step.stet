import locale
import ../count
import ../rules/area
import ../rules/parties { Party }
import ../wording
import ./area_map { RoutesMap }
import ./count_day { CountDay }
import ./party_name { PartyName }

pub view PartiesStep() {
  <header class="step-heading">
    <hgroup>
      <h2>"Who walked where"</h2>
      <p>"The parties' hours are the count's effort, and their routes show who were neighbors."</p>
    </hgroup>
    <CountDay/>
  </header>
  <div class="parties">
    <div class="stack">
      for party in count.book.parties { <PartyCard party={party}/> }
    </div>
    <aside><RoutesMap/></aside>
  </div>
}

view PartyCard(party: Party) {
  neighbors =
    count.book.parties.filter(other => party.is_neighbor_of(other)).map(other => other.name)

  <article class="sheet party">
    <header class="row">
      <h3><PartyName party={party}/></h3>
      <span class="muted">{party.walkers}</span>
    </header>
    <p>{wording.route(party)}</p>
    <p class="muted">
      <strong>{wording.hours(party.minutes())}</strong>
      " · {wording.day_out(party)} · {area.kilometers(party.route).to_fixed(1)} km"
    </p>
    <p class="muted">
      if neighbors.is_empty() { "No neighbors" } else { "Next to {locale.list(neighbors)}" }
    </p>
  </article>
}
