import icons { Icon }
import ../count
import ./join_by_hand { JoinByHand }
import ./settled_flocks { SettledFlocks }
import ./suggestion_card { SuggestionCard }

const cards_at_once = 12

pub view FlocksStep() {
  shown = min(count.suggestions.size, cards_at_once)

  <header class="step-heading">
    <hgroup>
      <h2>"Was it the same flock?"</h2>
      <p>
        "A shared flock counts once, as the fewest birds that account for every party's notes. Until you decide, every sighting counts."
      </p>
    </hgroup>
  </header>
  <div class="flocks">
    <div class="stack" tabindex="-1">
      for card in count.suggestions[..shown] key (card.first.id, card.second().id) {
        <SuggestionCard card={card}/>
      }
      if shown < count.suggestions.size {
        <p class="muted">
          "{count.suggestions.size - shown} more will follow as you settle these."
        </p>
      }
      if shown == 0 {
        <div class="sheet empty">
          <Icon name={icons.bird}/>
          <h3>"No flocks to settle"</h3>
          <p>
            "When neighbors report a similar flock at about the same time, it's suggested here."
          </p>
        </div>
      }
    </div>
    <aside class="stack"><SettledFlocks/><JoinByHand/></aside>
  </div>
}
