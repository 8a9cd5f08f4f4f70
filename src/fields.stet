// The values that several kinds of request share, with the ranges that are checked as they come in.
import server/owned

pub type Name = Text where 1 <= it.char_count() <= 100 and not it.is_blank()

// Reads a list's `after` and `limit` from the query string.
pub type Paging = owned.Wanted<200>

// In whichever one currency the center works in.
pub type Amount = Decimal(2)

// A price, or what one unit recovers.
pub type Money = Amount where 0 <= it <= 1_000_000

pub type Budget = Amount where 0 <= it <= 1_000_000_000

pub type Count = Int where 0 <= it <= 1_000_000

// Accessories are matched by name, so each has just one spelling.
pub type Accessory = Text
  where 1 <= it.size <= 40 and it.bytes.all(byte => byte is 'a'..='z' | '0'..='9' | '-'),
    "must have 1 to 40 lower-case letters, digits and hyphens"

pub type Accessories = List<Accessory>
  where it.size <= 20 and has_no_repeats(it), "must have at most 20 names, and none twice"

fn has_no_repeats(names: [Accessory]) -> Bool {
  names.all(name => names.count(other => other == name) == 1)
}

pub type Time = Decimal(2)  // In hours.
pub type Hours = Time where 0 <= it <= 100_000
