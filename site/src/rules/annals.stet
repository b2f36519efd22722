// The parish annals, which give each of the years 1000 to 1999 its charter.
import ./charters { Arrival, Charter }
import ./grades { Ways }

pub const first_number = 1000
pub const last_number = 1999

pub type Number = Int where first_number <= it <= last_number

// Each line has a year's number, a digit for each week's limit, how each traveler arrives, and the
// ways to win. An arrival is "--" for none, "in" for in town, or a visa's first and last weeks.
// Saves and links rely on these lines, so none of them may ever change.
const record: Str = embed "annals.txt"

// The build reads the record, and stops at any line that's out of a charter's bounds.
const whole = Annals(record.lines())

// A proof knows the claims of a large constant's own type, and not those of a bare list's items.
type Annals { charters: List<Charter> }
  claim @charters.size == last_number - first_number + 1

fn Annals.new(lines: [Str]) -> Annals {
  charters = List.filled_by(
    last_number - first_number + 1,
    i => read_line(lines[i], first_number + i) else panic("line {i + 1} can't be read"),
  )
  Annals { charters }
}

fn Annals.charter(self, number: Number) -> read Charter { @charters[number - first_number] }

pub fn charter_of(number: Number) -> read Charter { whole.charter(number) }

fn read_line(line: Str, number: Int) -> Charter? {
  words = line.words().list()
  if words.size != 15 or words[0] != "{number}" { return none }
  var limits = List<Size>(), arrivals = List<Arrival>()
  for digit in words[1].bytes { limits.push(Size(try digit.to_digit(10))) }
  for word in words[2..14] { arrivals.push(try read_arrival(word)) }
  Charter.of(limits, arrivals, try Ways.of(try words[14].to_int()))
}

fn read_arrival(word: Str) -> Arrival? {
  match word {
    "--" => :absent
    "in" => :wintering
    else => {
      weeks = try word.to_int()
      :visa(weeks / 10, weeks % 10)
    }
  }
}
