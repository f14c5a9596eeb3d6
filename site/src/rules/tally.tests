import ./birds { Bird, form, listed }
import ./helpers { count_with, see }
import ./sightings { Count }

// Has a different party report each of these, joins them all, and says what's counted.
fn one_flock(reports: [(Count, Bird)]) -> List<Text> {
  var book = count_with([[:dunes], [:long_beach], [:lighthouse]])
  for i, (count, bird) in reports {
    id = see(edit book, i + 1, count, bird)
    if i > 0 { expect book.join(book.sightings[0].id, id) }
  }

  count_once(book.sightings).map(tally => "{tally.counted} {tally.seen.note.bird.title()}")
}

test "a flock that three parties saw counts once, at its highest count" {
  dunlin = listed(:dunlin)
  expect one_flock([(40, dunlin), (50, dunlin), (50, dunlin)])
    == ["50 Dunlin", "0 Dunlin", "0 Dunlin"]
}

test "the birds that nobody identified stay unidentified" {
  (gull, herring) = (Bird.unidentified(:gull), listed(:herring_gull))
  expect one_flock([(40, gull), (35, herring)]) == ["35 Herring Gull", "5 Unidentified gull"]
  expect one_flock([(30, gull), (35, herring)]) == ["35 Herring Gull", "0 Unidentified gull"]
}

test "each name gets its birds before any vaguer one" {
  expect one_flock([
    (9, :unidentified(:bird)), (7, :unidentified(:duck)), (4, :unidentified(:scaup)),
  ]) == ["4 Unidentified scaup", "3 Unidentified duck", "2 Unidentified bird"]
  expect one_flock([(80, listed(:brant)), (1, form(:black_brant))])
    == ["1 Brant (Black)", "79 Brant"]
}
