// What gets published. It's worked out afresh from the tally each time, so no total can drift.
import json { Json }
import ./call { Call, is_call }
import ./district { District }
import ./lead { Lead, is_lead }
import ./margins { Outlook, add_votes, votes_in }
import ./tally { Tally }

pub data Results {
  candidates: List<Text>,
  lead: Lead?,
  call: Call,
  national: Totals,
  states: List<StateRow>,
  cities: List<CityRow>,
  districts: List<DistrictRow>,
}

pub Results is Json { writes_null = true }

pub data Totals {
  votes: List<Int>,  // in the order of the candidates
  blank: Int,
  null: Int,
  absent: Int,
  uncounted: Int,
  registered: Int,
}

pub data StateRow { state: Text, lead: Lead?, totals: Totals }
pub data CityRow { state: Text, city: Text, lead: Lead?, totals: Totals }

pub StateRow is Json { writes_null = true }
pub CityRow is Json { writes_null = true }

pub data DistrictRow {
  id: Text,
  sequence: Int,    // of the version that's counted
  held: List<Int>,  // the sequence numbers of those that wait for an editor
  totals: Totals,
}

// The totals are exactly the sum of these districts' accepted versions.
pub spec fn is_sum(totals: Totals, districts: [District], candidate_count: Int) -> Bool {
  totals.votes.size == candidate_count
    and (every at, votes in totals.votes {
      votes == districts.sum(each => votes_in(each.accepted, at))
    })
    and totals.blank == districts.sum(each => each.accepted.blank)
    and totals.null == districts.sum(each => each.accepted.null)
    and totals.absent == districts.sum(each => each.accepted.absent)
    and totals.registered == districts.sum(each => each.place.registered)
    and totals.uncounted
      == totals.registered - totals.votes.sum() - totals.blank - totals.null - totals.absent
}

// Nothing that an embargo withholds gets any further than this.
pub fn of(count: Tally) -> Results {
  spec tally = count.as_shown()
  claim result.candidates == tally.candidates and is_lead(result.lead, tally, tally.districts)
  claim is_call(result.call, tally)
  claim is_sum(result.national, tally.districts, tally.candidates.size)
  claim are_states(result.states, tally)
  claim are_cities(result.cities, tally)
  claim has_each_state(result.states, tally.districts)
  claim has_each_city(result.cities, tally.districts)
  claim result.districts.size == tally.districts.size and every at, row in result.districts {
    row.id == tally.districts[at].place.id
      and row.sequence == tally.districts[at].accepted.sequence
      and row.held.is_sorted()
      and is_permutation(row.held, tally.districts[at].held.map(version => Int(version.sequence)))
      and is_sum(row.totals, [tally.districts[at]], tally.candidates.size)
  }

  // Most of the night has no embargo, and needs no copy of the count.
  shown = if count.districts.any(each => each.is_embargoed()) { count.as_shown() } else { count }
  outlook = Outlook.new(shown)
  candidate_count = shown.candidates.size
  Results {
    candidates: shown.candidates,
    lead: lead.find(outlook, shown.districts),
    call: call.make(outlook),
    national: add_up(shown.districts, candidate_count),
    states: state_rows(outlook),
    cities: city_rows(outlook),
    districts: shown.districts.map(each => DistrictRow {
      id: each.place.id,
      sequence: each.accepted.sequence,
      held: each.held.map(version => Int(version.sequence)).sorted(),
      totals: add_up([each], candidate_count),
    }),
  }
}

// A state's or a city's totals and lead are those of its own districts.
spec fn describes(totals: Totals, found: Lead?, tally: Tally, districts: [District]) -> Bool {
  is_sum(totals, districts, tally.candidates.size) and is_lead(found, tally, districts)
}

spec fn are_states(rows: [StateRow], tally: Tally) -> Bool {
  every row in rows {
    describes(
      row.totals,
      row.lead,
      tally,
      tally.districts.filter(each => each.place.state == row.state),
    )
  }
}

// Each district is in exactly one row, and each row has a district.
spec fn has_each_state(rows: [StateRow], districts: [District]) -> Bool {
  (every each in districts { rows.count(row => row.state == each.place.state) == 1 })
    and every row in rows {
      any each in districts { each.place.state == row.state }
    }
}

fn state_rows(outlook: Outlook) -> List<StateRow> {
  claim has_each_state(result, outlook.tally.districts)
  claim are_states(result, outlook.tally)

  tally = outlook.tally
  var rows = List<StateRow>()
  groups = tally.districts.group_by(each => each.place.state)
  for state, group in groups {
    invariant are_states(rows, tally)

    rows.push(StateRow {
      state,
      lead: lead.find(outlook, group),
      totals: add_up(group, tally.candidates.size),
    })
  }

  rows
}

spec fn are_cities(rows: [CityRow], tally: Tally) -> Bool {
  every row in rows {
    describes(
      row.totals,
      row.lead,
      tally,
      tally.districts.filter(each => (each.place.state, each.place.city) == (row.state, row.city)),
    )
  }
}

spec fn has_each_city(rows: [CityRow], districts: [District]) -> Bool {
  (every each in districts { rows.count(row => is_in(each, row)) == 1 }) and every row in rows {
    any each in districts { is_in(each, row) }
  }
}

spec fn is_in(district: District, row: CityRow) -> Bool {
  district.place.state == row.state and district.place.city == row.city
}

// Many cities share a name with one in another state, so a city is known by both names.
fn city_rows(outlook: Outlook) -> List<CityRow> {
  claim has_each_city(result, outlook.tally.districts)
  claim are_cities(result, outlook.tally)

  tally = outlook.tally
  var rows = List<CityRow>()
  groups = tally.districts.group_by(each => (each.place.state, each.place.city))
  for (state, city), group in groups {
    // The rows so far are right.
    invariant are_cities(rows, tally)

    // A district is in one row once its city's turn has come, and in none before.
    invariant every each in tally.districts {
      rows.count(row => is_in(each, row))
        == if _rest.has((each.place.state, each.place.city)) { 0 } else { 1 }
    }

    invariant every row in rows {
      any each in tally.districts { is_in(each, row) }
    }

    prove group
      == tally.districts.filter(each => (each.place.state, each.place.city) == (state, city))
    rows.push(CityRow {
      state,
      city,
      lead: lead.find(outlook, group),
      totals: add_up(group, tally.candidates.size),
    })
  }

  rows
}

fn add_up(districts: [District], candidate_count: Size) -> Totals {
  claim is_sum(result, districts, candidate_count)

  votes = add_votes(districts, candidate_count)
  blank = districts.sum(each => Int(each.accepted.blank))
  null = districts.sum(each => Int(each.accepted.null))
  absent = districts.sum(each => Int(each.accepted.absent))
  registered = districts.sum(each => Int(each.place.registered))
  uncounted = registered - votes.sum() - blank - null - absent
  Totals { votes, blank, null, absent, uncounted, registered }
}
