// What follows the question mark in a link. Links that have been sent rely on its two words.
import ./season { Season }
import ./transcript { read_stamps, write_stamps }
import ./years { Year, read_numbered }

pub const year_word = "year"
pub const stamps_word = "stamps"

pub type Link = to_year(Year) | with_stamps(Season) | no_such_year | unreadable_stamps

pub fn query_for(year: Year) -> Text { "{year_word}={year.name()}" }

pub fn query_with_stamps(season: Season) -> Text {
  claim result.size <= 250
  claim not result.bytes.has(' ') and result[result.size - 1].is_digit()

  "{query_for(season.year())}&{stamps_word}={write_stamps(season)}"
}

// Gives none if the address isn't a link. `name` and `stamps` are its two words' values, decoded.
pub fn read_link(address: Str, name: Text?, stamps: Text?) -> Link? {
  is_meant_to_have_stamps = stamps is not none or mentions_stamps(address)
  if name is none and not is_meant_to_have_stamps { return none }
  year = read_numbered(name else "") else return :no_such_year
  if not is_meant_to_have_stamps { return :to_year(year) }
  :with_stamps(read_stamps(year, stamps else "") else return :unreadable_stamps)
}

// Whether an address has the word for stamps, even if "&amp;" comes before it, or is a year's link
// that ends partway through that word.
fn mentions_stamps(address: Str) -> Bool {
  query = address.cut('#').0.cut('?').1 else return false

  // A link that has been through a message may have "&amp;" for its "&", more than once over, and
  // that semicolon may in turn have been escaped as "%3B".
  var plain = query.replace("%3B", ";")
  while plain.contains("&amp;") { plain = plain.replace("&amp;", "&") }

  parts = plain.split('&').list()
  last = parts[parts.size - 1]
  parts.any(part => part.cut('=').0 == stamps_word)
    or (not last.is_empty() and stamps_word.starts_with(last) and plain.contains("{year_word}="))
}
