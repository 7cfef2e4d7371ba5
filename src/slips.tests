import ./samples { date, person }

fn unlikely(born: Str, today: Str) -> Unlikely? {
  unlikely_birth_date(person("P", born: born), date(today))
}

test "a birth date is likely from that day until the hundredth birthday" {
  expect unlikely("2027-01-08", "2027-01-07") == :unborn
  expect unlikely("9999-12-31", "0000-01-01") == :unborn
  expect unlikely("2027-01-07", "2027-01-07") is none
  expect unlikely("1927-01-08", "2027-01-07") is none
  expect unlikely("1927-01-07", "2027-01-07") == :too_old
  expect unlikely("2000-02-29", "2100-02-28") is none
  expect unlikely("2000-02-29", "2100-03-01") == :too_old
  expect unlikely("1928-02-29", "2028-02-29") == :too_old
}
