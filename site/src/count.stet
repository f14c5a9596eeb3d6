// The count that's open, and what follows from it.
import ./example
import ./rules/field_return { compile }

pub var book = example.winter_count()
pub live season = @book.season()
pub live sheet = compile(@book)
