// The count that's open, and what follows from it.
import ./example
import ./rules/field_return { compile }
import ./rules/parties { PartyId }

const party_colors = 8

pub var book = example.winter_count()
pub live season = @book.season()
pub live sheet = compile(@book)

// Which of style.css's party colors a party has. One that isn't saved yet gets the next.
pub fn color_of(id: PartyId) -> Int {
  (@book.parties.find_where(party => party.id == id) else @book.parties.size) % party_colors
}
