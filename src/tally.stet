// The count as a whole: every district of the election, and the way in for reports and decisions.
import ./district { District, Outcome, could_have, grows_into, is_approval, is_offer, is_rejection }
import ./election { Election, has_distinct_ids }
import ./ledger { History, Ledger, Mismatch }
import ./version { Report }

pub type Tally {
  pub readonly candidates: List<Text>,
  pub readonly districts: List<District>,
  positions: Map<Text, Size>,  // in `districts`, by id
}
  claim every each in @districts { each.accepted.votes.size == @candidates.size }
  claim every id, at in @positions { at < @districts.size and @districts[at].place.id == id }
  claim every at, each in @districts { @positions.get(each.place.id) == at }
  // No district is lost, and none goes back to an older version.
  claim every method {
    moves_on(old @districts, @districts) and @candidates == old @candidates
  }

pub spec fn moves_on(earlier: [District], later: [District]) -> Bool {
  earlier.size == later.size and every at, was in earlier {
    later[at].place == was.place
      and (later[at].accepted == was.accepted
        or later[at].accepted.sequence > was.accepted.sequence)
  }
}

pub spec fn lowers_nothing(earlier: [District], later: [District]) -> Bool {
  earlier.size == later.size
    and every at, was in earlier { grows_into(was.accepted, later[at].accepted) }
}

pub fn Tally.new(election: Election) -> Tally {
  proved require has_distinct_ids(election.districts)
  claim result.is_for(election)
  claim every each in result.districts { each.accepted.sequence == 0 }

  var districts = List<District>(), positions = Map<Text, Size>()
  for at, place in election.districts {
    districts.push(District.new(place, election.candidates.size))
    positions[place.id] = at
  }

  Tally { candidates: election.candidates, districts, positions }
}

pub spec fn Tally.is_for(self, election: Election) -> Bool {
  @candidates == election.candidates
    and @districts.size == election.districts.size
    and every at, each in @districts { each.place == election.districts[at] }
}

// The ledger has all the versions of each district that has reported, and nothing else.
pub spec fn Tally.is_recorded_in(self, saved: Ledger) -> Bool {
  saved.candidates == @candidates
    and (every each in @districts { is_entry(saved.districts.get(each.place.id), each) })
    and (every id, _ in saved.districts { @positions.has(id) })
}

spec fn is_entry(entry: History?, district: District) -> Bool {
  if entry is some(history) {
    district.accepted.sequence > 0 and district.has_history(history)
  } else {
    district.accepted.sequence == 0
  }
}

// The count in the ledger can go on in this election.
pub spec fn suits(saved: Ledger, election: Election) -> Bool {
  saved.candidates == election.candidates and every id, history in saved.districts {
    any place in election.districts {
      place.id == id and could_have(history, election.candidates.size, place.registered)
    }
  }
}

pub fn Tally.restore(election: Election, saved: Ledger) -> Tally {
  proved require has_distinct_ids(election.districts)
  claim succeeds == suits(saved, election)
  claim if succeeds { result.is_for(election) and result.is_recorded_in(saved) }

  if saved.candidates != election.candidates { fail Mismatch.other_candidates }

  Tally { candidates, districts: empty, positions } = Tally.new(election)
  var districts = empty
  for id, history in saved.districts {
    invariant districts.size == election.districts.size
    invariant every at, each in districts {
      each.place == election.districts[at] and each.accepted.votes.size == candidates.size
    }

    invariant every each in districts {
      if _rest.has(each.place.id) {
        each.accepted.sequence == 0
      } else {
        is_entry(saved.districts.get(each.place.id), each)
      }
    }

    invariant every done, _ in saved.districts { _rest.has(done) or positions.has(done) }

    at = positions.get(id) else fail Mismatch.district_is_gone(id)
    districts[at] = District.restore(districts[at].place, candidates.size, history)
      else fail Mismatch.does_not_fit(id)
  }

  Tally { candidates, districts, positions }
}

pub fn Tally.ledger(self) -> Ledger {
  claim @is_recorded_in(result)

  var districts = Map<Text, History>()
  for at, each in @districts {
    invariant every done in 0..at {
      is_entry(districts.get(@districts[done].place.id), @districts[done])
    }

    invariant every id, _ in districts { @positions.get(id) is some(done) and done < at }

    if each.accepted.sequence > 0 { districts[each.place.id] = each.history() }
  }

  Ledger { candidates: @candidates, districts }
}

// Saving a tally and restoring it always works, and gives back every district as it was.
pub proof fn restoring_undoes_saving(count: Tally, election: Election) {
  require count.is_for(election), has_distinct_ids(election.districts)
  claim Tally.restore(election, count.ledger()).districts == count.districts
}

// However the election is mended, no district that has reported loses a version, or gains one.
pub proof fn mending_keeps_counts(count: Tally, mended: Election) {
  require has_distinct_ids(mended.districts)
  claim if Tally.restore(mended, count.ledger()) returns restored {
    every was in count.districts {
      was.accepted.sequence == 0 or any now in restored.districts {
        now.place.id == was.place.id
          and (now.accepted, now.held, now.rejected) == (was.accepted, was.held, was.rejected)
      }
    }
  }
}

pub data UnknownDistrict { id: Text }

pub UnknownDistrict is Shown {
  fn text(self) -> LogLine { "the election has no district {@id}" }
}

pub fn Tally.receive(edit self, report: Report) -> Outcome {
  // A report that's refused changes nothing, and no report touches another district.
  claim if fails { @districts == old @districts }
  claim every at, was in old @districts { was.place.id == report.district or @districts[at] == was }
  claim every at, was in old @districts { grows_into(was.accepted, @districts[at].accepted) }

  // Every valid report is offered to its district, and no other report is.
  claim succeeds == any was in old @districts {
    was.place.id == report.district and report.is_valid(@candidates, was.place.registered)
  }

  claim if succeeds {
    every at, was in old @districts {
      if was.place.id == report.district {
        report.check(@candidates, was.place.registered) returns version
          and is_offer(was, version, result, @districts[at])
      }
    }
  }

  at = @position(report.district)
  version = report.check(@candidates, @districts[at].place.registered)
  @districts[at].offer(version)
}

pub type Decision = approve | reject

// Returns false if that version isn't waiting for this decision.
pub fn Tally.decide(edit self, decision: Decision, id: Str, sequence: Int) -> Bool {
  claim every at, was in old @districts { was.place.id == id or @districts[at] == was }
  claim succeeds == any was in old @districts { was.place.id == id }
  claim if succeeds {
    every at, was in old @districts {
      if was.place.id == id {
        match decision {
          :approve => is_approval(was, sequence, result, @districts[at])
          :reject => is_rejection(was, sequence, result, @districts[at])
        }
      }
    }
  }

  at = @position(id)
  match decision {
    :approve => @districts[at].approve(sequence)
    :reject => @districts[at].reject(sequence)
  }
}

fn Tally.position(self, id: Str) -> Size { @positions.get(id) else fail UnknownDistrict { id } }
