import json

const sample = """
  \{"district": "pe-1", "sequence": 3, "registered": 100, "votes": \{"Bruno": 20, "Ana": 30},
   "blank": 4, "null": 6, "total": 60, "absent": 15}
  """

fn checked(file: Str) -> Version { parse_report(file).check(["Ana", "Bruno"], 100) }

test "votes are put in the election's order" {
  version = checked(sample)
  expect version == Version { sequence: 3, votes: [30, 20], blank: 4, null: 6, absent: 15 }
  expect version.uncounted(100) == 25
}

test "absent may be left out, and the feed may add fields" {
  expect checked(sample.replace(`"absent"`, `"stations"`)).uncounted(100) == 40
}

test "every registered voter may be accounted for, and no more" {
  expect checked(sample.replace("15", "40")).uncounted(100) == 0
  expect checked(sample.replace("15", "41")) fails Refusal.too_many_voters(100)
}

test "a file that disagrees with itself or with the election is refused" {
  expect checked(sample.replace(": 3,", ": 0,")) fails Refusal.sequence_below_one
  expect checked(sample.replace("100", "101")) fails Refusal.wrong_registered(101, 100)
  expect checked(sample.replace("Bruno", "Caio")) fails Refusal.unknown_candidate("Caio")
  expect checked(sample.replace(`"Bruno": 20,`, "")) fails Refusal.missing_candidate("Bruno")
  expect checked(sample.replace("60", "61")) fails Refusal.wrong_total(61, 60)
  expect checked(sample.replace("60", "59")) fails Refusal.wrong_total(59, 60)
}

test "a count has to be one whole number of people" {
  count = each("-30", "30.5", "null", `"30"`, "9223372036854775807", `30, "Ana": 30`)
  expect parse_report(sample.replace("30", count)) fails json.Error { .. }
}

test "a file that's only partly written can't be read" {
  expect parse_report(sample.bytes[..each(0..sample.size)]) fails json.Error { .. }
}
