// The values that several kinds of request share, with the ranges that are checked as they come in.
import server/owned

pub type Name = Text where 1 <= it.char_count() <= 100 and not it.is_blank()

// Reads a list's `after` and `limit` from the query string.
pub type Paging = owned.Wanted<200>
