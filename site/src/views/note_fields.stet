// The fields of one sighting, for adding it and for correcting it.
import ../count
import ../rules/area { Place }
import ../rules/birds { Bird }
import ../rules/evidence { Surprise, surprise }
import ../rules/note_draft { NoteDraft }
import ../rules/parties { Party }
import ../rules/seasons { Season }
import ../rules/sightings { Details }
import ../wording
import ./bird_field { BirdField }
import ./description { Description }
import ./season_chart { SeasonChart }

// The bird's field has the id `id`.
pub view NoteFields(id: HtmlName, party: Party, known: [Bird], edit draft: NoteDraft) {
  <BirdField id={id} draft={edit @draft} known={known} on.pick={Window.focus("{id}-count")}/>
  <div class="particulars">
    <label>
      "How many"
      <input id="{id}-count" inputmode="numeric" autocomplete="off" value={edit @draft.count}/>
    </label>
    <label>"Time" <input type="time" value={edit @draft.time}/></label>
    <label class="place">
      "Place" <PlaceSelect route={party.route} place={edit @draft.place}/>
    </label>
  </div>
  if @draft.time is some(moment) and not party.was_out_at(moment) {
    <p class="warning">"That's outside the party's hours."</p>
  }
  <Expectations bird={@draft.bird(known)} draft={edit @draft}/>
}

view PlaceSelect(route: [Place], edit place: Place?) {
  <select value={edit @place}>
    <option value="">"Not noted"</option>
    <optgroup label="On the route">
      for i, stop in route key i { <option value={stop.name}>{stop.title}</option> }
    </optgroup>
    <optgroup label="Seen from afar">
      for other in Place.all.filter(it => not route.has(it)) {
        <option value={other.name}>{other.title}</option>
      }
    </optgroup>
  </select>
}

// The description section opens as soon as the bird or the number calls for it.
view Expectations(bird: Bird?, edit draft: NoteDraft) {
  // Once she has begun to fill it in, only her own change of the name or the number closes it, and
  // not another tab's change of the date or of a write-in.
  var begun: (Surprise, Season)? = none
  live called_for =
    surprise(try bird, @draft.count else 1, count.season).map(it => (it, count.season))

  task ask_afresh {
    restart on @draft.name, @draft.count

    @begun = none
  }

  fn describe(details: Details) {
    @begun = @begun else @called_for
    @draft.details = details
  }

  if bird is some(named) { <SeasonChart bird={named} seen={@draft.count}/> }
  <div aria-live="polite">
    if (@begun else @called_for) is some((reason, season)) {
      <section class="stack unusual">
        <h4>{wording.why_unusual(reason, season)}</h4>
        <Description surprise={reason} details={@draft.details} on.change={describe(value)}/>
        <small>"Without a description it still counts, marked as unconfirmed."</small>
      </section>
    }
  </div>
}
