// The fields of one sighting, for adding it and for correcting it.
import ../count
import ../rules/area { Place }
import ../rules/birds { Bird }
import ../rules/evidence { surprise }
import ../rules/note_draft { NoteDraft }
import ../rules/parties { Party }
import ../rules/sightings { Details }
import ../wording
import ./bird_field { BirdField }
import ./description { Description }
import ./season_chart { SeasonChart }

// The bird's field has the id `id`.
pub view NoteFields(id: HtmlName, party: Party, known: [Bird], edit draft: NoteDraft) {
  <BirdField id={id} draft={edit @draft} known={known} on.pick={Window.focus("{id}-count")}/>
  <div class="particulars">
    <label>
      "How many"
      <input id="{id}-count" inputmode="numeric" autocomplete="off" value={edit @draft.count}/>
    </label>
    <label>"Time" <input type="time" value={edit @draft.time}/></label>
    <label class="place">
      "Place" <PlaceSelect route={party.route} place={edit @draft.place}/>
    </label>
  </div>
  if @draft.time is some(moment) and not party.was_out_at(moment) {
    <p class="warning">"That's outside the party's hours."</p>
  }
  if @draft.bird(known) is some(bird) {
    <Expectations bird={bird} number={@draft.count} details={edit @draft.details}/>
  }
}

view PlaceSelect(route: [Place], edit place: Place?) {
  <select value={edit @place}>
    <option value="">"Not noted"</option>
    <optgroup label="On the route">
      for i, stop in route key i { <option value={stop.name}>{stop.title}</option> }
    </optgroup>
    <optgroup label="Seen from afar">
      for other in Place.all.filter(it => not route.has(it)) {
        <option value={other.name}>{other.title}</option>
      }
    </optgroup>
  </select>
}

// The description section opens as soon as the bird or the number calls for it.
view Expectations(bird: Bird, number: Int?, edit details: Details) {
  <SeasonChart bird={bird} seen={number}/>
  <div aria-live="polite">
    if surprise(bird, number else 1, count.season) is some(reason) {
      <section class="stack unusual">
        <h4>{wording.why_unusual(reason, count.season)}</h4>
        <Description surprise={reason} details={@details} on.change={@details = value}/>
        <small>"Without a description it still counts, marked as unconfirmed."</small>
      </section>
    }
  </div>
}
