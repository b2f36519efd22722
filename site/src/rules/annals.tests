import codec
import sha256
import ./drafting { draft_line }

// If this fails, put annals.txt back as it was. People's saves and links depend on every line.
test "the record has never changed" {
  expect codec.hex(sha256.sha256(record))
    == "49bc6b8761b01c53fb388864e5e9ef3e09e2d8e12fef865329e00aaac61ae729"
}

test "a line is read as it's written" {
  expect record.lines()[999] == "1999 33233202 in -- in -- -- 12 22 47 47 11 44 45 48"
  expect charter_of(1999) == Charter.of(
    [3, 3, 2, 3, 3, 2, 0, 2],
    [
      :wintering, :absent, :wintering, :absent, :absent, :visa(1, 2), :visa(2, 2), :visa(4, 7),
      :visa(4, 7), :visa(1, 1), :visa(4, 4), :visa(4, 5),
    ],
    48,
  )
}

test "a line that's out of bounds is refused" {
  (was, now) = each(
    ("33233202", "33233220"),
    ("33233202", "30233202"),
    ("33233202", "43233202"),
    ("47 47", "37 47"),
    ("47 47", "69 47"),
    ("47 47", "78 47"),
    ("12 22", "in 22"),
    ("12 22", "-- 22"),
    ("45 48", "45 501"),
    ("1999", "1998"),
  )
  line = record.lines()[999]
  expect read_line(line, 1999) is not none and read_line(line.replace(was, now), 1999) is none
}

test "the record came from the draft" {
  number = each(1000, 1742, 1999)
  expect record.lines()[number - first_number] == draft_line(number)
}
