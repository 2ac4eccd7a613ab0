test "a break reads back as it's written" (planned: Break) {
  expect Break.read("{planned}") == planned
}

test "a break is two times of day, with the earlier first" {
  expect Break.read("00:00-24:00") == Break { start: Minute(0), end: Minute(1_440) }
  for text in [
    "", "-", "11:00", "11:00-", "9:00-11:00", "09:0-11:00", "009:00-11:00", "+9:00-11:00",
    "09:60-11:00", "0900-1100", "09:00:00-11:00", "09:00-11:00-12:00", "09:00 -11:00",
    "12:00-12:00", "13:30-13:00", "23:00-24:01", "24:00-24:00", "23:00-00:00", "०९:००-११:००",
  ] {
    expect Break.read(text) is none
  }
}

fn join(breaks: Str) -> Text {
  given = breaks.words().map(word => Break.read(word) else panic("not a break"))
  joined(given).map(each => "{each}").join(" ")
}

test join {
  ""                                    => ""
  "13:00-13:30 13:00-13:30"             => "13:00-13:30"
  "13:30-14:00 13:00-13:30"             => "13:00-14:00"
  "13:31-14:00 13:00-13:30"             => "13:00-13:30 13:31-14:00"
  "09:00-24:00 10:00-11:00 12:00-13:00" => "09:00-24:00"
  "10:00-11:00 12:00-13:00 10:30-12:00" => "10:00-13:00"
}
