import ./samples { hours }

test "hours are printed in their shortest form" {
  expect "{hours("fri, Mon - Wed 9:00 - 12:15")}" == "Mon-Wed,Fri 09:00-12:15"
  expect "{hours("Tue 11:00-13:00; Tue 09:00-11:00;")}" == "Tue 09:00-13:00"
  expect "{hours("Sat 22:00-24:00; Sun 00:00-01:00")}" == "Sat 22:00-24:00; Sun 00:00-01:00"
  expect hours(" ").is_empty()
}

// Reading and printing could agree with each other, and both be wrong.
test "hours are read as the right minutes of the week" {
  expect hours("Mon 00:00-00:01; Wed 9:07-12:15; Sun 23:59-24:00").spans == [
    Span { start: 0, end: 1 },
    Span { start: 3427, end: 3615 },
    Span { start: 10_079, end: 10_080 },
  ]
}

test "hours that could be misread are refused" {
  bad_days = each("", "Mo", "Fri-Mon", "Mon,", "Mon Tue", "Mön")
  expect Hours.read("{bad_days} 09:00-12:00") is none

  bad_times = each("", "9-12", "09:00", "12:00-09:00", "09:00-09:00", "09:60-12:00", "9:00-24:01")
  expect Hours.read("Mon {bad_times}") is none
  expect Hours.read("Mon 9:5-12:00") is none
  expect Hours.read("Mon 09:00-12:00, Tue 09:00-12:00") is none
}

test "hours that only touch don't overlap, but do cover a class together" {
  expect not hours("Mon 09:00-12:00").overlaps(hours("Mon 12:00-13:00"))
  expect hours("Mon 09:00-12:01").overlaps(hours("Mon 12:00-13:00"))
  expect hours("Mon 09:00-11:00; Mon 11:00-13:00").covers(hours("Mon 10:00-12:00"))
  expect not hours("Mon 09:00-11:00; Mon 11:01-13:00").covers(hours("Mon 10:00-12:00"))
  expect not hours("Mon-Wed 09:00-12:00").covers(hours("Mon-Thu 09:00-12:00"))
}

test "printed hours read back the same" (spans: List<Span>) {
  written = Hours.of(spans)
  expect Hours.read("{written}") == written
}

test "no text makes the reader panic" (text: Text) { _ = Hours.read(text) }
