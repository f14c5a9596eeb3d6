import icons { Icon }
import ../count
import ../rules/parties { Party, PartyId }
import ../rules/sightings { Sighting }
import ../steps
import ./add_sighting { AddSighting }
import ./edit_sighting { EditSighting }
import ./party_name { PartyName }
import ./sightings_table { SightingsTable }

var chosen: PartyId? = none

live shown =
  count.book.parties.first_where(party => party.id == @chosen) else count.book.parties.first()

pub view SightingsStep() {
  // The dialog is drawn apart from any party's list, since another tab may remove the party.
  var editing: (Sighting, Party)? = none

  <header class="step-heading">
    <hgroup>
      <h2>"What they saw"</h2>
      <p>
        "Enter each bird as the party named it, even if that was only a gull or a duck. Times and places are optional, and help to find shared flocks."
      </p>
    </hgroup>
  </header>
  if @shown is some(party) {
    <PartyChooser current={party.id}/>
    <div class="desk">
      <AddSighting key={party.id} party={party}/>
      <section class="sheet" tabindex="-1">
        <SightingsTable key={party.id} party={party} on.edit={@editing = (value, party)}/>
      </section>
    </div>
  } else {
    <div class="sheet empty">
      <Icon name={icons.binoculars}/>
      <h3>"Sightings belong to a party"</h3>
      <button on.click={steps.go_to(:parties)}>"Go to the parties"</button>
    </div>
  }
  if @editing is some((seen, party)) {
    <EditSighting key={seen.id} seen={seen} party={party} on.close={@editing = none}/>
  }
}

view PartyChooser(current: PartyId) {
  <div class="row chooser" role="group" aria-label="Whose notes">
    for party in count.book.parties {
      <button
        class="party-{count.color_of(party.id)}"
        aria-label={party.name}
        aria-pressed={party.id == current}
        on.click={@chosen = party.id}
      >
        <PartyName party={party}/>
        <small class="muted">"{count.book.sightings.count(seen => seen.party == party.id)}"</small>
      </button>
    }
  </div>
}
