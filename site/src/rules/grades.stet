// How hard a year is, by its ways to win. A way is a choice of crossers for each week that gathers
// every harvest.
pub type Ways = Int where 1 <= it <= 500

pub table Grade | title: Str {
  mild          | "Mild"
  brisk         | "Brisk"
  bitter        | "Bitter"
}

pub table grade_for(ways: Ways) -> Grade {
  1..=19  => :bitter
  20..=99 => :brisk
  else    => :mild
}

test grade_for {
  1   => :bitter
  19  => :bitter
  20  => :brisk
  99  => :brisk
  100 => :mild
  500 => :mild
}
