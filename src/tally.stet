// The count as a whole: every district of the election, and the way in for reports and decisions.
import ./disputes {
  Disputes, has_accepted_through, has_only_newer_disputes, has_same_rejections,
  is_ended_by_acceptance, is_ended_by_hold, is_ended_by_rejection, is_raised,
}
import ./district {
  District, Outcome, could_have, grows_into, is_approval, is_offer, is_rejection, remembered,
}
import ./election { Election, People, has_distinct_ids }
import ./ledger { History, Ledger, Mismatch }
import ./version { Report, Sequence, is_possible }

part tally_saving

pub type Tally {
  pub readonly candidates: List<Text>,
  pub readonly districts: List<District>,
  pub readonly disputes: Disputes = Disputes.new(),  // even of districts that the election omits
  positions: Map<Text, Size>,                        // in `districts`, by id
}
  claim every each in @districts { each.accepted.votes.size == @candidates.size }
  claim every id, at in @positions { at < @districts.size and @districts[at].place.id == id }
  claim every at, each in @districts { @positions.get(each.place.id) == at }
  claim every each in @districts { has_only_newer_disputes(each, @disputes) }
  // No district is lost, none goes back to an older version, and no embargo gives way.
  claim every method {
    moves_on(old @districts, @districts) and @candidates == old @candidates
  }

pub fn Tally.new(election: Election) -> Tally {
  proved require has_distinct_ids(election.districts)
  claim result.is_for(election)
  claim every each in result.districts { each.accepted.sequence == 0 }

  embargoed = Set.of(election.embargoed)
  var districts = List<District>(), positions = Map<Text, Size>()
  for at, place in election.districts {
    districts.push(District.new(place, election.candidates.size, embargoed.has(place.state)))
    positions[place.id] = at
  }

  Tally { candidates: election.candidates, districts, positions }
}

// Offers a report to its district. It fails if the report is refused, which may raise a dispute.
pub fn Tally.receive(edit self, report: Report) -> Outcome {
  // A report that's refused changes no count, and no report touches another district.
  claim if fails { @districts == old @districts }
  claim every at, was in old @districts { was.place.id == report.district or @districts[at] == was }
  claim every at, was in old @districts { grows_into(was.accepted, @districts[at].accepted) }

  // Every valid report is offered to its district, and no other report is.
  claim succeeds == any was in old @districts {
    was.place.id == report.district and report.is_valid(@candidates, was.place.registered)
  }

  claim if succeeds {
    every at, was in old @districts {
      if was.place.id == report.district {
        report.check(@candidates, was.place.registered) returns version
          and is_offer(was, version, result, @districts[at])
      }
    }
  }

  // A disputed report is refused and remembered. Any other can only end disputes, by being
  // accepted or held.
  claim if (old self).disputes_with(report) {
    fails
      and is_raised(old @disputes, report.district, report.sequence, report.registered, @disputes)
  } else if succeeds {
    every each in @districts {
      if each.place.id == report.district {
        if result == :held {
          is_ended_by_hold(old @disputes, each.place, report.sequence, @disputes)
        } else {
          is_ended_by_acceptance(old @disputes, each, @disputes)
        }
      }
    }
  } else {
    identical(@disputes, old @disputes)
  }

  if @is_disputed(report) {
    @disputes.raise(report.district, report.sequence, report.registered)
  }

  at = @position(report.district)
  version = report.check(@candidates, @districts[at].place.registered)
  outcome = @districts[at].offer(version)
  if outcome == :held {
    @disputes.end_by_hold(@districts[at].place, version.sequence)
  } else {
    @disputes.end_by_acceptance(@districts[at])
  }

  outcome
}

pub type Decision = approve | reject

// Returns false if that version isn't waiting for this decision.
pub fn Tally.decide(edit self, decision: Decision, id: Str, sequence: Int) -> Bool {
  claim every at, was in old @districts { was.place.id == id or @districts[at] == was }
  spec had_dispute = (old @disputes).figure(id, sequence) > 0
  claim succeeds == ((old self).has_district(id) or (decision == :reject and had_dispute))
  claim if succeeds {
    every at, was in old @districts {
      if was.place.id == id {
        match decision {
          :approve => is_approval(was, sequence, result, @districts[at])
            and is_ended_by_acceptance(old @disputes, @districts[at], @disputes)
          :reject => is_rejection(was, sequence, was.holds(sequence), @districts[at])
            and result == (was.holds(sequence) or had_dispute)
        }
      }
    }
  }

  // A dispute can be rejected even if the election omits its district.
  claim if decision == :reject {
    is_ended_by_rejection(old @disputes, id, sequence, @disputes)
  }

  claim if decision == :reject and had_dispute { succeeds and result }
  claim if decision == :approve and fails { identical(@disputes, old @disputes) }

  match decision {
    :approve => {
      at = @position(id)
      was_waiting = @districts[at].approve(sequence)
      @disputes.end_by_acceptance(@districts[at])
      was_waiting
    }
    :reject => {
      was_disputed = @disputes.end_by_rejection(id, sequence)
      if was_disputed and not @has_district(id) { return true }
      at = @position(id)
      was_held = @districts[at].reject(sequence)
      was_held or was_disputed
    }
  }
}

spec fn Tally.disputes_with(self, report: Report) -> Bool {
  report.registered > 0
    and report.is_valid(@candidates, report.registered)
    and every each in @districts {
      if each.place.id == report.district {
        report.registered > each.place.registered and report.sequence > each.accepted.sequence
      }
    }
}

fn Tally.is_disputed(self, report: Report) -> Bool {
  claim result == @disputes_with(report)

  if report.registered <= @registered(report.district) { return false }
  version = report.check(@candidates, report.registered) catch _ { return false }
  version.sequence > @accepted_sequence(report.district)
}

pub fn Tally.has_district(self, id: Str) -> Bool {
  claim result == any each in @districts { each.place.id == id }

  @positions.has(id)
}

// A district that the election omits has no voters.
pub fn Tally.registered(self, id: Str) -> People {
  if @positions.get(id) is some(at) { @districts[at].place.registered } else { 0 }
}

pub fn Tally.accepted_sequence(self, id: Str) -> Sequence {
  if @positions.get(id) is some(at) { @districts[at].accepted.sequence } else { 0 }
}

pub fn Tally.is_unused_number(self, id: Str, sequence: Int) -> Bool {
  @positions.get(id) is some(at) and @districts[at].is_unused_number(sequence)
}

pub data UnknownDistrict { id: Text }

pub UnknownDistrict is Shown {
  fn text(self) -> LogLine { "the election has no district {@id}" }
}

fn Tally.position(self, id: Str) -> Size { @positions.get(id) else fail UnknownDistrict { id } }

// The count as the results and the summary may show it.
pub fn Tally.as_shown(self) -> Tally {
  claim result.candidates == @candidates and identical(result.disputes, @disputes)
  claim result.districts.size == @districts.size and every at, each in @districts {
    if each.stand_in is some(version) {
      result.districts[at].place == each.place
        and result.districts[at].accepted == version
        and result.districts[at].stand_in == version
        and result.districts[at].held.is_empty()
        and result.districts[at].rejected.is_empty()
    } else {
      result.districts[at] == each
    }
  }

  Tally { ..self, districts: @districts.map(each => each.as_shown()) }
}

pub spec fn Tally.is_for(self, election: Election) -> Bool {
  @candidates == election.candidates
    and @districts.size == election.districts.size
    and every at, each in @districts {
      each.place == election.districts[at]
        and each.is_embargoed() == election.embargoed.has(each.place.state)
    }
}

pub spec fn moves_on(earlier: [District], later: [District]) -> Bool {
  earlier.size == later.size and every at, was in earlier {
    later[at].place == was.place
      and later[at].stand_in == was.stand_in
      and (later[at].accepted == was.accepted
        or later[at].accepted.sequence > was.accepted.sequence)
  }
}

pub spec fn lowers_nothing(earlier: [District], later: [District]) -> Bool {
  earlier.size == later.size
    and every at, was in earlier { grows_into(was.accepted, later[at].accepted) }
}
