// What the area expects of each bird, season by season.
import time { Date }
import ./birds { Bird, form, on_checklist }
import ./checklist { Form, Listed }

pub table Season | title: Str {
  winter         | "Winter"
  spring         | "Spring"
  summer         | "Summer"
  autumn         | "Autumn"
}

pub fn season_of(day: Date) -> Season {
  match day.month {
    3..=5 => :spring
    6..=8 => :summer
    9..=11 => :autumn
    else => :winter
  }
}

// The most birds that one sighting usually holds, which is 0 for a bird that's rare then. Whatever
// isn't on the checklist is rare, and an unidentified bird is judged by its commonest kind.
pub fn usual_most(bird: Bird, season: Season) -> Int {
  claim result >= 0
  claim if not bird.is_on_checklist() { result == 0 }

  prove every subspecies: Form { on_checklist.has(form(subspecies)) }
  match bird {
    :species(:listed(species)) => species.usual[Int(season)]
    :subspecies(:listed(species), _) if is_regular_form(bird) => species.usual[Int(season)]
    :unidentified(group) => {
      kinds = Listed.all.filter(species => group.covers(species.group))
      kinds.map(species => species.usual[Int(season)]).max() else 0
    }
    else => 0
  }
}

fn is_regular_form(bird: Bird) -> Bool {
  Form.all.any(subspecies => not subspecies.is_rare and form(subspecies) == bird)
}
