// What's known before the count begins: who is running, and who may vote where.
import json { Json }

// A number of people in one district. The limit keeps every sum far from overflowing.
pub type People = Int where 0 <= it <= 1_000_000_000

pub type Name = Text where not it.is_blank(), "can't be blank"

// A district's place on the map, and the size of its electorate.
pub data Place { id: Name, state: Name, city: Name, registered: People }

pub data Election {
  candidates: List<Name>,
  districts: List<Place>,
  embargoed: List<Text> = [],  // the states whose votes may not be shown yet
}

pub Election is Json

pub type ElectionError =
  | too_few_candidates
  | no_districts
  | repeated_candidate(Text)
  | repeated_district(Text)
  | unknown_embargoed_state(Text)

pub ElectionError is Shown {
  fn text(self) -> LogLine {
    match self {
      :too_few_candidates => "there have to be at least two candidates"
      :no_districts => "there are no districts"
      :repeated_candidate(name) => "candidate {name} is listed twice"
      :repeated_district(id) => "district {id} is listed twice"
      :unknown_embargoed_state(name) => "{name} is embargoed, but the election has no such state"
    }
  }
}

pub spec fn has_distinct_ids(places: [Place]) -> Bool {
  every at, place in places {
    every earlier in 0..at { places[earlier].id != place.id }
  }
}

pub fn parse(source: [u8]) -> Election {
  // A district that was left out here would be missing from the totals, and from the safe call.
  claim if succeeds { json.decode_strict<Election>(source) == result }
  claim if succeeds { has_distinct_ids(result.districts) }

  // A misspelled embargo would hide nothing.
  claim if succeeds {
    every name in result.embargoed {
      any place in result.districts { place.state == name }
    }
  }

  election = json.decode_strict<Election>(source)
  if election.candidates.size < 2 { fail ElectionError.too_few_candidates }
  if election.districts.is_empty() { fail ElectionError.no_districts }

  var names = Set<Text>(), ids = Set<Text>()
  for name in election.candidates {
    if names.has(name) { fail ElectionError.repeated_candidate(name) }
    names.add(name)
  }

  for place in election.districts {
    if ids.has(place.id) { fail ElectionError.repeated_district(place.id) }
    ids.add(place.id)
  }

  states = Set.of(election.districts.map(place => Text(place.state)))
  for name in election.embargoed {
    if not states.has(name) { fail ElectionError.unknown_embargoed_state(name) }
  }

  election
}
