// The fields of one sighting, for adding it and for correcting it.
import ../rules/area { Place }
import ../rules/birds { Bird }
import ../rules/note_draft { NoteDraft }
import ../rules/parties { Party }
import ./bird_field { BirdField }

// The bird's field has the id `id`.
pub view NoteFields(id: HtmlName, party: Party, known: [Bird], edit draft: NoteDraft) {
  <BirdField id={id} draft={edit @draft} known={known} on.pick={Window.focus("{id}-count")}/>
  <div class="particulars">
    <label>
      "How many"
      <input id="{id}-count" inputmode="numeric" autocomplete="off" value={edit @draft.count}/>
    </label>
    <label>"Time" <input type="time" value={edit @draft.time}/></label>
    <label class="place">
      "Place" <PlaceSelect route={party.route} place={edit @draft.place}/>
    </label>
  </div>
  if @draft.time is some(moment) and not party.was_out_at(moment) {
    <p class="warning">"That's outside the party's hours."</p>
  }
}

view PlaceSelect(route: [Place], edit place: Place?) {
  <select value={edit @place}>
    <option value="">"Not noted"</option>
    <optgroup label="On the route">
      for i, stop in route key i { <option value={stop.name}>{stop.title}</option> }
    </optgroup>
    <optgroup label="Seen from afar">
      for other in Place.all.filter(it => not route.has(it)) {
        <option value={other.name}>{other.title}</option>
      }
    </optgroup>
  </select>
}
