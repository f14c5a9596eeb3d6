// The map, and the things that are drawn on it.
import ../count
import ../rules/area { Place }
import ../rules/parties { PartyId }
import ./terrain { Terrain }

pub view AreaMap(label: Str, children: view()) {
  <div class="map">
    <svg viewBox="0 0 600 400" role="group" aria-label={label}>
      <Terrain/>
      children()
    </svg>
  </div>
}

pub view RoutesMap() {
  <AreaMap label="Map of the routes">
    for party in count.book.parties { <Route party={party.id} stops={party.route}/> }
    for place in Place.all { <Landmark place={place}/> }
  </AreaMap>
}

pub view Route(party: PartyId, stops: [Place]) {
  <g class="route party-{count.color_of(party)}">
    for leg in 1..stops.size {
      (from, to) = (stops[leg - 1], stops[leg])
      <line x1={from.x} y1={from.y} x2={to.x} y2={to.y}/>
    }
    for i, stop in stops key i {
      <circle cx={stop.x} cy={stop.y} r={if i == 0 { 9 } else { 6 }}/>
    }
  </g>
}

pub view Landmark(place: Place) {
  <g class="landmark">
    <circle cx={place.x} cy={place.y} r="3.5"/>
    <text x={place.x} y={place.y + 23}>{place.title}</text>
  </g>
}
