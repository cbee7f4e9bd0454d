import json

const recife = `{"id": "pe-1", "state": "PE", "city": "Recife", "registered": 100}`

fn file(candidates: Str, districts: Str) -> Text {
  `{"candidates": [` + candidates + `], "districts": [` + districts + "]}"
}

test "an election lists its candidates and districts" {
  expect parse(file(`"Ana", "Bruno"`, recife)) == Election {
    candidates: ["Ana", "Bruno"],
    districts: [Place { id: "pe-1", state: "PE", city: "Recife", registered: 100 }],
  }
}

test "an election needs a contest, and somewhere to hold it" {
  expect parse(file(`"Ana"`, recife)) fails ElectionError.too_few_candidates
  expect parse(file(`"Ana", "Bruno"`, "")) fails ElectionError.no_districts
}

test "nothing may be listed twice" {
  expect parse(file(`"Ana", "Ana"`, recife)) fails ElectionError.repeated_candidate("Ana")
  expect parse(file(`"Ana", "Bruno"`, "{recife}, {recife}")) fails ElectionError.repeated_district(
    "pe-1"
  )
}

test "a district's fields are checked" {
  (good, bad) = each(("100", "-1"), ("100", "1000000001"), ("Recife", " "), ("city", "town"))
  expect parse(file(`"Ana", "Bruno"`, recife.replace(good, bad))) fails json.Error { .. }
}

fn with_embargo(list: Str) -> Text {
  `{"embargoed": ` + list + ", " + file(`"Ana", "Bruno"`, recife)[1..]
}

test "an embargo lists states, and may be empty or repeat one" {
  expect parse(with_embargo("[]")) == parse(file(`"Ana", "Bruno"`, recife))
  expect parse(with_embargo(`["PE", "PE"]`)).embargoed == ["PE", "PE"]
  expect parse(with_embargo(each(`"PE"`, "null", "[1]"))) fails json.Error { .. }
}

test "an embargoed name has to be exactly one of the election's states" {
  name = each("pe", "PE ", "", "Recife", "pe-1")
  expect parse(with_embargo(`["PE", "` + name + `"]`)) fails ElectionError.unknown_embargoed_state(
    name
  )
}
