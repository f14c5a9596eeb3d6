import ../count
import ../rules/birds { Bird }
import ../rules/seasons { Season, usual_most }

// The most of a bird that's usual in each season, with a line across at the number that was seen.
pub view SeasonChart(bird: Bird, seen: Int?) {
  tallest = max(seen else 1, Season.all.map(season => usual_most(bird, season)).max() else 0)

  <figure class="seasons">
    <figcaption>"Usual in one sighting, at most"</figcaption>
    <div class="plot" aria-hidden="true">
      for season in Season.all {
        <div
          class="column"
          class.now={season == count.season}
          style.height="{usual_most(bird, season) * 100 / tallest}%"
        ></div>
      }
      if seen is some(number) {
        <div class="level" style.bottom="{number * 100 / tallest}%">
          <span>"{number.with_commas()} seen"</span>
        </div>
      }
    </div>
    <dl>
      for season in Season.all {
        usual = usual_most(bird, season)
        <div class.now={season == count.season}>
          <dt>{season.title}</dt>
          <dd>
            if usual == 0 { "rare" } else { "{usual.with_commas()}" }
          </dd>
        </div>
      }
    </dl>
  </figure>
}
