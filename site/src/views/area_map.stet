// The map, and the things that are drawn on it.
import locale
import ../count
import ../rules/area { Place }
import ../rules/card { Card }
import ../rules/parties { PartyId }
import ../rules/sightings { Sighting }
import ./terrain { Terrain }

pub view AreaMap(label: Str, children: view()) {
  <div class="map">
    <svg viewBox="0 0 600 400" role="group" aria-label={label}>
      <Terrain/>
      children()
    </svg>
  </div>
}

pub view RoutesMap() {
  <AreaMap label="Map of the routes">
    for party in count.book.parties { <Route party={party.id} stops={party.route}/> }
    for place in Place.all { <Landmark place={place}/> }
  </AreaMap>
}

pub view Route(party: PartyId, stops: [Place]) {
  <g class="route party-{count.color_of(party)}">
    for leg in 1..stops.size {
      (from, to) = (stops[leg - 1], stops[leg])
      <line x1={from.x} y1={from.y} x2={to.x} y2={to.y}/>
    }
    for i, stop in stops key i {
      <circle cx={stop.x} cy={stop.y} r={if i == 0 { 9 } else { 6 }}/>
    }
  </g>
}

pub view Landmark(place: Place) {
  <g class="landmark">
    <circle cx={place.x} cy={place.y} r="3.5"/>
    <text x={place.x} y={place.y + 23}>{place.title}</text>
  </g>
}

// Where two parties were when each saw what may have been one flock.
pub view FlockMap(card: Card) {
  (first, second) = (card.first, card.second())
  is_one_place = first.note.place == second.note.place

  <AreaMap
    label={if card.is_mixed() { "Map of the sightings" } else { "Map of the two sightings" }}
  >
    <g opacity="0.4">
      for seen in [first, second] {
        <Route party={seen.party} stops={count.book.party_of(seen).route}/>
      }
    </g>
    if first.note.place is some(from) and second.note.place is some(to) {
      <line class="flight" x1={from.x} y1={from.y} x2={to.x} y2={to.y}/>
    }
    <Pin seen={first} birds={first.note.count} shift={if is_one_place { -32 } else { 0 }}/>
    <Pin seen={second} birds={card.others_count()} shift={if is_one_place { 32 } else { 0 }}/>
  </AreaMap>
}

view Pin(seen: Sighting, birds: Int, shift: Int) {
  place = seen.note.place else return

  <g class="pin party-{count.color_of(seen.party)}">
    <circle cx={place.x + shift} cy={place.y} r="32"/>
    <text x={place.x + shift} y={place.y + 8}>{locale.compact(birds)}</text>
  </g>
}
