import codec
import sha256
import ./drafting { draft_line }

// If this fails, put annals.txt back as it was. People's saves and links depend on every line.
test "the record has never changed" {
  expect codec.hex(sha256.sha256(record))
    == "49bc6b8761b01c53fb388864e5e9ef3e09e2d8e12fef865329e00aaac61ae729"
}

test "a line is read as it's written" {
  expect record.lines()[999] == "1999 33233202 in -- in -- -- 12 22 47 47 11 44 45 48"
  expect charter_of(1999) == Charter {
    limits: [3, 3, 2, 3, 3, 2, 0, 2],
    arrivals: [
      :wintering, :absent, :wintering, :absent, :absent, :visa(1, 2), :visa(2, 2), :visa(4, 7),
      :visa(4, 7), :visa(1, 1), :visa(4, 4), :visa(4, 5),
    ],
    ways: 48,
  }
}

test "the record came from the draft" {
  number = each(1000, 1742, 1999)
  expect record.lines()[number - first_number] == draft_line(number)
}
