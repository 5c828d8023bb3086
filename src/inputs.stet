// What several modules' routes read from a request.
import unicode
import server/owned

pub type Name = Text where is_written(it, 200), "must have 1 to 200 characters"
pub type Message = Text where is_written(it, 20_000), "must have 1 to 20,000 characters"

// Reads a list's `after` and `limit` from the query string.
pub type Paging = owned.Wanted<100>

fn is_written(text: Str, most_chars: Int) -> Bool {
  not unicode.trim(text).is_empty() and text.char_count() <= most_chars
}
