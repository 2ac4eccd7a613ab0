// For tests that need an Instant and have no office. This one's clock shows UTC.
pub fn in_utc(moment: Moment) -> Instant {
  Office {
    desks: Map(),
    services: Map(),
    closing: time.time_of_day(moment),
    utc_offset_minutes: 0,
  }.instant(moment)
}

test "the sample office is valid" {
  expect json.decode_strict<Office>(sample).route("passport") == ["verify", "payment", "photo"]
}

const sample: [u8] = embed "../office.json"

test "a route can't be empty, or go to a desk that doesn't exist" {
  route = each("[]", `["pay", "stamp"]`)
  file = `{"closing": "17:00", "desks": {"pay": {"minutes": 2}}, "services": {"fee": ROUTE}}`
  expect json.try_decode<Office>(file.replace("ROUTE", `["pay"]`)) is not none
  expect json.try_decode<Office>(file.replace("ROUTE", route)) is none
}

fn until_closing(now: Str) -> Duration {
  json.decode<Office>(sample).until_closing(time.parse(now) else panic("not a time"))
}

// 4 March 2027 is a Thursday.
test until_closing {
  "2027-03-04T10:00:00+05:45" => 7h
  "2027-03-04T17:00:00+05:45" => 0s
  "2027-03-04T23:59:00+05:45" => -419m
  "2027-03-05T00:00:00+05:45" => 15h
  "2027-03-05T14:30:00+05:45" => 30m
}

fn since_midnight(now: Str) -> Duration {
  json.decode<Office>(sample).instant(time.parse(now) else panic("not a time")).since_midnight
}

test since_midnight {
  "2027-03-04T00:00:00+05:45"     => 0s
  "2027-03-04T23:59:59.999+05:45" => 86_399_999ms
  "1969-03-04T10:00:00+05:45"     => 10h
}

test "a misspelled weekday is refused" {
  expect json.try_decode<Office>(sample.utf8_lossy().replace("friday", "fri")) is none
}

// Returns the breaks of a counter that opens at 05:45, if the office file has these.
fn daily_breaks(listed: Str) -> Text {
  file = `{"closing": "17:00", "desks": {}, "services": {}, "breaks": LIST}`
  office = json.try_decode<Office>(file.replace("LIST", listed)) else return "refused"
  office.breaks_left(office.instant(Moment.epoch())).map(each => "{each}").join(",")
}

test daily_breaks {
  `[]`                           => ""
  `["15:00-24:00", "13:15-14:00", "13:00-13:15"]` => "13:00-14:00,15:00-24:00"
  `["04:00-04:30", "05:00-05:30", "05:30-06:00"]` => "05:00-06:00"
  `["13:00-13:30", "lunch"]`     => "refused"
  `[{"start": 780, "end": 810}]` => "refused"
  `"13:00-13:30"`                => "refused"
}

test "an office has at most eight daily breaks, once they're joined" {
  eight = List.filled_by(8, i => "{10 + i}:00-{10 + i}:10")
  expect daily_breaks(json.encode(eight + [eight[0]])) == eight.join(",")
  expect daily_breaks(json.encode(eight + ["19:00-19:10"])) == "refused"
}
