import icons { Icon }
import locale
import widgets/dialog
import widgets/toasts
import ../count
import ../rules/area
import ../rules/parties { Party }
import ../wording
import ./area_map { RoutesMap }
import ./count_day { CountDay }
import ./party_dialog { PartyDialog }
import ./party_name { PartyName }
import ./row_buttons { RowButtons }

pub view PartiesStep() {
  var is_adding = false
  var editing: Party? = none

  <header class="step-heading">
    <hgroup>
      <h2>"Who walked where"</h2>
      <p>"The parties' hours are the count's effort, and their routes show who were neighbors."</p>
    </hgroup>
    <CountDay/>
    <button class="primary" on.click={@is_adding = true}>
      <Icon name={icons.plus}/>"Add a party"
    </button>
  </header>
  <div class="parties">
    <div class="stack" tabindex="-1">
      for party in count.book.parties {
        <PartyCard party={party} on.edit={@editing = party}/>
      }
      if count.book.parties.is_empty() {
        <div class="sheet empty">
          <Icon name={icons.footprints}/>
          <h3>"No parties yet"</h3>
          <p>"Check the date, and then add each party that went out."</p>
        </div>
      }
    </div>
    <aside><RoutesMap/></aside>
  </div>
  if @is_adding {
    <PartyDialog key="new" was={none} on.close={@is_adding = false}/>
  }
  if @editing is some(party) {
    <PartyDialog key={party.id} was={party} on.close={@editing = none}/>
  }
}

view PartyCard(party: Party, on.edit) {
  neighbors =
    count.book.parties.filter(other => party.is_neighbor_of(other)).map(other => other.name)

  <article class="sheet party">
    <header class="row">
      <div class="row who">
        <h3><PartyName party={party}/></h3>
        <span class="muted">{party.walkers}</span>
      </div>
      <RowButtons name={party.name} on.edit={on.edit()} on.remove={remove(party)}/>
    </header>
    <p>{wording.route(party)}</p>
    <p class="muted">
      <strong>{wording.hours(party.minutes())}</strong>
      " · {wording.day_out(party)} · {area.kilometers(party.route).to_fixed(1)} km"
    </p>
    <p class="muted">
      if neighbors.is_empty() { "No neighbors" } else { "Next to {locale.list(neighbors)}" }
    </p>
  </article>
}

action remove(party: Party) {
  skip if running

  sightings = count.book.sightings.count(seen => seen.party == party.id)
  detail = "Its {sightings.with_noun("sighting", "sightings")} will be removed too."
  if sightings == 0
      or await dialog.confirm(
        "Remove {party.name}?",
        detail: detail,
        accept: "Remove",
        is_destructive: true,
      ) {
    if not count.change(book => book.remove_party(party)) {
      toasts.show("That party was changed in another tab, so nothing was removed.", kind: :error)
    }
  }
}
