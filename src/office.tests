test "the sample office is valid" {
  expect json.decode_strict<Office>(sample).route("passport") == ["verify", "payment", "photo"]
}

const sample: [u8] = embed "../office.json"

test "a route can't be empty, or go to a desk that doesn't exist" {
  route = each("[]", `["pay", "stamp"]`)
  file = `{"desks": {"pay": {"minutes": 2}}, "services": {"fee": ROUTE}}`
  expect json.try_decode<Office>(file.replace("ROUTE", `["pay"]`)) is not none
  expect json.try_decode<Office>(file.replace("ROUTE", route)) is none
}
