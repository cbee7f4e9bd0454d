// The count as a whole: every district of the election, and the way in for reports and decisions.
import ./district { District, Outcome, grows_into }
import ./election { Election }
import ./ledger { History, Ledger, Mismatch }
import ./version { Report }

pub type Tally {
  pub readonly candidates: List<Text>,
  pub readonly districts: List<District>,
  positions: Map<Text, Size>,  // in `districts`, by id
}
  claim every each in @districts { each.accepted.votes.size == @candidates.size }
  claim every id, at in @positions { at < @districts.size and @districts[at].place.id == id }
  // No district is lost, and none goes back to an older version.
  claim every method { moves_on(old @districts, @districts) }

spec fn moves_on(earlier: [District], later: [District]) -> Bool {
  earlier.size == later.size and every at, was in earlier {
    later[at].place == was.place
      and (later[at].accepted == was.accepted
        or later[at].accepted.sequence > was.accepted.sequence)
  }
}

pub fn Tally.new(election: Election) -> Tally {
  claim result.districts.map(each => each.place) == election.districts

  var districts = List<District>(), positions = Map<Text, Size>()
  for at, place in election.districts {
    districts.push(District.new(place, election.candidates.size))
    positions[place.id] = at
  }

  Tally { candidates: election.candidates, districts, positions }
}

pub fn Tally.restore(election: Election, saved: Ledger) -> Tally {
  if saved.candidates != election.candidates { fail Mismatch.other_candidates }

  Tally { candidates, districts: empty, positions } = Tally.new(election)
  var districts = empty
  for id, history in saved.districts {
    at = positions.get(id) else fail Mismatch.district_is_gone(id)
    districts[at] = District.restore(districts[at].place, candidates.size, history)
      else fail Mismatch.does_not_fit(id)
  }

  Tally { candidates, districts, positions }
}

pub fn Tally.ledger(self) -> Ledger {
  var districts = Map<Text, History>()
  for each in @districts {
    if each.accepted.sequence > 0 { districts[each.place.id] = each.history() }
  }

  Ledger { candidates: @candidates, districts }
}

pub data UnknownDistrict { id: Text }

pub UnknownDistrict is Shown {
  fn text(self) -> LogLine { "the election has no district {@id}" }
}

pub fn Tally.receive(edit self, report: Report) -> Outcome {
  // A report that's refused changes nothing, and no report touches another district.
  claim if fails { @districts == old @districts }
  claim every at, was in old @districts { was.place.id == report.district or @districts[at] == was }
  claim every at, was in old @districts { grows_into(was.accepted, @districts[at].accepted) }

  at = @position(report.district)
  version = report.check(@candidates, @districts[at].place.registered)
  @districts[at].offer(version)
}

pub type Decision = approve | reject

// Returns false if that version isn't waiting for this decision.
pub fn Tally.decide(edit self, decision: Decision, id: Str, sequence: Int) -> Bool {
  claim every at, was in old @districts { was.place.id == id or @districts[at] == was }

  at = @position(id)
  match decision {
    :approve => @districts[at].approve(sequence)
    :reject => @districts[at].reject(sequence)
  }
}

fn Tally.position(self, id: Str) -> Size { @positions.get(id) else fail UnknownDistrict { id } }
