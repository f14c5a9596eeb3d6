import extra/sortable { Sortable }
import ../count
import ../rules/area { Place }
import ../rules/parties { PartyId }
import ./area_map { AreaMap, Landmark, Route }

pub view RoutePicker(party: PartyId, edit route: List<Place>) {
  fn toggle(place: Place) {
    if @route.has(place) { @route.retain(stop => stop != place) } else { @route.push(place) }
  }

  <div class="stack">
    <AreaMap label="Stops on the route">
      <g class="others">
        for other in count.book.parties {
          if other.id != party { <Route party={other.id} stops={other.route}/> }
        }
      </g>
      <Route party={party} stops={@route}/>
      for place in Place.all {
        <g
          class="stop"
          role="checkbox"
          tabindex="0"
          aria-label={place.title}
          aria-checked={@route.has(place)}
          on.click={toggle(place)}
          on.keydown.space.prevent={toggle(place)}
          on.keydown.enter={toggle(place)}
        >
          <circle class="target" cx={place.x} cy={place.y + 8} r="32"/>
          <Landmark place={place}/>
        </g>
      }
    </AreaMap>
    if @route.is_empty() {
      <p class="muted">"Pick the stops on the map, in the order that they were walked."</p>
    } else {
      <Sortable
        class="stops"
        items={@route}
        id={stop => stop}
        name={stop => "{stop.title}"}
        label="Route"
        flow={:across}
        on.move={value.apply(edit @route, stop => stop)}
      >
        view row(stop) { {stop.title} }
      </Sortable>
    }
  </div>
}
