test "the sample office is valid" {
  expect json.decode_strict<Office>(sample).route("passport") == ["verify", "payment", "photo"]
}

const sample: [u8] = embed "../office.json"

test "a route can't be empty, or go to a desk that doesn't exist" {
  route = each("[]", `["pay", "stamp"]`)
  file = `{"closing": "17:00", "desks": {"pay": {"minutes": 2}}, "services": {"fee": ROUTE}}`
  expect json.try_decode<Office>(file.replace("ROUTE", `["pay"]`)) is not none
  expect json.try_decode<Office>(file.replace("ROUTE", route)) is none
}

fn until_closing(now: Str) -> Duration {
  json.decode<Office>(sample).until_closing(time.parse(now) else panic("not a time"))
}

// 4 March 2027 is a Thursday.
test until_closing {
  "2027-03-04T10:00:00+05:45" => 7h
  "2027-03-04T17:00:00+05:45" => 0s
  "2027-03-04T23:59:00+05:45" => -419m
  "2027-03-05T00:00:00+05:45" => 15h
  "2027-03-05T14:30:00+05:45" => 30m
}

fn since_midnight(now: Str) -> Duration {
  json.decode<Office>(sample).since_midnight(time.parse(now) else panic("not a time"))
}

test since_midnight {
  "2027-03-04T00:00:00+05:45"     => 0s
  "2027-03-04T23:59:59.999+05:45" => 86_399_999ms
  "1969-03-04T10:00:00+05:45"     => 10h
}

test "a misspelled weekday is refused" {
  expect json.try_decode<Office>(sample.utf8_lossy().replace("friday", "fri")) is none
}
