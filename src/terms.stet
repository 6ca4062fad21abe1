// The kinds of value that several modules share, with the limits that input has to meet.
import server/owned

// Names something in a path, as NLRTM does a port. It has one spelling, so it can't be added twice.
pub type Code = Text where is_code(it), "must be 1 to 32 capital letters, digits or hyphens"

fn is_code(text: Str) -> Bool {
  1 <= text.size <= 32 and text.bytes.all(byte => byte is 'A'..='Z' | '0'..='9' | '-')
}

pub type Name = Text where 1 <= it.char_count() <= 100

// Reads a list's `after` and `limit` from the query string.
pub type Paging = owned.Wanted<200>
