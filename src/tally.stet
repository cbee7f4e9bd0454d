// The count as a whole: every district of the election, and the way in for reports and decisions.
import ./disputes {
  Disputes, has_accepted_through, has_only_newer_disputes, has_same_rejections,
  is_ended_by_acceptance, is_ended_by_hold, is_ended_by_rejection, is_raised,
}
import ./district {
  District, Outcome, could_have, grows_into, is_approval, is_offer, is_rejection, remembered,
}
import ./election { Election, People, has_distinct_ids }
import ./ledger { History, Ledger, Mismatch }
import ./version { Report, Sequence, is_possible }

pub type Tally {
  pub readonly candidates: List<Text>,
  pub readonly districts: List<District>,
  pub readonly disputes: Disputes = Disputes.new(),  // even of districts that the election omits
  positions: Map<Text, Size>,                        // in `districts`, by id
}
  claim every each in @districts { each.accepted.votes.size == @candidates.size }
  claim every id, at in @positions { at < @districts.size and @districts[at].place.id == id }
  claim every at, each in @districts { @positions.get(each.place.id) == at }
  claim every each in @districts { has_only_newer_disputes(each, @disputes) }
  // No district is lost, none goes back to an older version, and no embargo gives way.
  claim every method {
    moves_on(old @districts, @districts) and @candidates == old @candidates
  }

pub spec fn moves_on(earlier: [District], later: [District]) -> Bool {
  earlier.size == later.size and every at, was in earlier {
    later[at].place == was.place
      and later[at].stand_in == was.stand_in
      and (later[at].accepted == was.accepted
        or later[at].accepted.sequence > was.accepted.sequence)
  }
}

pub spec fn lowers_nothing(earlier: [District], later: [District]) -> Bool {
  earlier.size == later.size
    and every at, was in earlier { grows_into(was.accepted, later[at].accepted) }
}

pub fn Tally.new(election: Election) -> Tally {
  proved require has_distinct_ids(election.districts)
  claim result.is_for(election)
  claim every each in result.districts { each.accepted.sequence == 0 }

  embargoed = Set.of(election.embargoed)
  var districts = List<District>(), positions = Map<Text, Size>()
  for at, place in election.districts {
    districts.push(District.new(place, election.candidates.size, embargoed.has(place.state)))
    positions[place.id] = at
  }

  Tally { candidates: election.candidates, districts, positions }
}

pub spec fn Tally.is_for(self, election: Election) -> Bool {
  @candidates == election.candidates
    and @districts.size == election.districts.size
    and every at, each in @districts {
      each.place == election.districts[at]
        and each.is_embargoed() == election.embargoed.has(each.place.state)
    }
}

// The count as the results and the summary may show it.
pub fn Tally.as_shown(self) -> Tally {
  claim result.candidates == @candidates and identical(result.disputes, @disputes)
  claim result.districts.size == @districts.size and every at, each in @districts {
    if each.stand_in is some(version) {
      result.districts[at].place == each.place
        and result.districts[at].accepted == version
        and result.districts[at].stand_in == version
        and result.districts[at].held.is_empty()
        and result.districts[at].rejected.is_empty()
    } else {
      result.districts[at] == each
    }
  }

  Tally { ..self, districts: @districts.map(each => each.as_shown()) }
}

// The ledger has all the versions of each district that has reported, and no others but rejected
// ones that a mend has left no room for.
pub spec fn Tally.is_recorded_in(self, saved: Ledger) -> Bool {
  saved.candidates == @candidates
    and (every each in @districts { is_entry(saved.districts.get(each.place.id), each) })
    and (every id, _ in saved.districts { @positions.has(id) })
}

spec fn is_entry(entry: History?, district: District) -> Bool {
  if entry is some(history) {
    district.accepted.sequence > 0 and district.has_history(history)
  } else {
    district.accepted.sequence == 0
  }
}

// These are the saved disputes, but for any that an accepted version has ended.
pub spec fn Tally.keeps_disputes(self, saved: Disputes) -> Bool {
  has_same_rejections(saved, @disputes) and every id: Text, number: Int {
    @disputes.figure(id, number)
      == if any each in @districts { each.place.id == id and has_accepted_through(each, number) } {
        0
      } else {
        saved.figure(id, number)
      }
  }
}

// The count in the ledger can go on in this election.
pub spec fn suits(saved: Ledger, election: Election) -> Bool {
  saved.candidates == election.candidates and every id, history in saved.districts {
    any place in election.districts {
      place.id == id
        and could_have(
          history,
          election.candidates.size,
          place.registered,
          election.embargoed.has(place.state),
        )
    }
  }
}

pub fn Tally.restore(election: Election, saved: Ledger) -> Tally {
  proved require has_distinct_ids(election.districts)
  claim succeeds == suits(saved, election)
  claim if succeeds { result.is_for(election) and result.is_recorded_in(saved) }
  claim if succeeds { result.keeps_disputes(saved.disputes) }

  if saved.candidates != election.candidates { fail Mismatch.other_candidates }

  Tally { candidates, districts: empty, positions, .. } = Tally.new(election)
  var districts = empty
  for id, history in saved.districts {
    invariant districts.size == election.districts.size
    invariant every at, each in districts {
      each.place == election.districts[at]
        and each.is_embargoed() == election.embargoed.has(each.place.state)
        and each.accepted.votes.size == candidates.size
    }

    invariant every each in districts {
      if _rest.has(each.place.id) {
        each.accepted.sequence == 0
      } else {
        is_entry(saved.districts.get(each.place.id), each)
      }
    }

    invariant every done, _ in saved.districts { _rest.has(done) or positions.has(done) }

    at = positions.get(id) else fail Mismatch.district_is_gone(id)
    district = districts[at]
    districts[at] = District.restore(
      district.place,
      candidates.size,
      district.is_embargoed(),
      history,
    ) else fail Mismatch.does_not_fit(id)
  }

  // This ends no dispute that tally saved, as `mending_ends_no_dispute` proves. But a ledger that
  // was edited by hand could have one that's no newer than its accepted version, which no Tally
  // may.
  var disputes = saved.disputes
  for each in districts { disputes.end_by_acceptance(each) }

  Tally { candidates, districts, disputes, positions }
}

pub fn Tally.ledger(self) -> Ledger {
  claim @is_recorded_in(result) and identical(result.disputes, @disputes)
  claim every each in @districts {
    if result.districts.get(each.place.id) is some(history) { history == each.history() }
  }

  var districts = Map<Text, History>()
  for at, each in @districts {
    invariant every done in 0..at {
      is_entry(districts.get(@districts[done].place.id), @districts[done])
    }

    invariant every id, history in districts {
      @positions.get(id) is some(done) and done < at and history == @districts[done].history()
    }

    if each.accepted.sequence > 0 { districts[each.place.id] = each.history() }
  }

  Ledger { candidates: @candidates, districts, disputes: @disputes }
}

// Saving a tally and restoring it always works, and gives back every district as it was.
pub proof fn restoring_undoes_saving(count: Tally, election: Election) {
  require count.is_for(election), has_distinct_ids(election.districts)
  claim Tally.restore(election, count.ledger()).districts == count.districts
}

// However the election is mended, no district that has reported gains a version, or loses any but
// the rejected ones that it no longer has room for.
pub proof fn mending_keeps_counts(count: Tally, mended: Election) {
  require has_distinct_ids(mended.districts)
  claim if Tally.restore(mended, count.ledger()) returns restored {
    every was in count.districts {
      was.accepted.sequence == 0 or any now in restored.districts {
        now.place.id == was.place.id
          and (now.accepted, now.held) == (was.accepted, was.held)
          and now.rejected == remembered(was.rejected, now.place.registered)
      }
    }
  }
}

// A mend only needs room for what's counted, held or shown, so no rejected version can stop it.
pub proof fn rejections_block_no_mend(count: Tally, mended: Election) {
  require has_distinct_ids(mended.districts), mended.candidates == count.candidates
  require every was in count.districts {
    was.accepted.sequence == 0 or any place in mended.districts {
      place.id == was.place.id
        and every version in [was.accepted, was.stand_in else was.accepted] + was.held {
          is_possible(version, count.candidates.size, place.registered)
        }
    }
  }

  claim suits(count.ledger(), mended)  // `restore` succeeds exactly then.

  prove every was in count.districts {
    every place in mended.districts {
      if was.accepted.sequence > 0 and place.id == was.place.id {
        could_have(
          was.history(),
          count.candidates.size,
          place.registered,
          mended.embargoed.has(place.state),
        )
      }
    }
  }
}

// However the election is mended, every dispute stays as it was. Their numbers begin at 1.
pub proof fn mending_ends_no_dispute(count: Tally, mended: Election) {
  require has_distinct_ids(mended.districts)
  claim if Tally.restore(mended, count.ledger()) returns restored {
    every id: Text, number: Int {
      if number >= 1 {
        restored.disputes.figure(id, number) == count.disputes.figure(id, number)
      }
    }
  }
}

// However the election is mended, what's shown of a district stays as it was, unless the district
// now has no embargo. Then its accepted version is shown.
pub proof fn only_lifting_shows_more(count: Tally, mended: Election) {
  require has_distinct_ids(mended.districts)
  claim if Tally.restore(mended, count.ledger()) returns restored {
    every was in count.districts {
      every now in restored.districts {
        if now.place.id == was.place.id and was.accepted.sequence > 0 {
          now.as_shown().accepted
            == if mended.embargoed.has(now.place.state) {
              was.as_shown().accepted
            } else {
              was.accepted
            }
        }
      }
    }
  }
}

pub data UnknownDistrict { id: Text }

pub UnknownDistrict is Shown {
  fn text(self) -> LogLine { "the election has no district {@id}" }
}

pub fn Tally.receive(edit self, report: Report) -> Outcome {
  // A report that's refused changes no count, and no report touches another district.
  claim if fails { @districts == old @districts }
  claim every at, was in old @districts { was.place.id == report.district or @districts[at] == was }
  claim every at, was in old @districts { grows_into(was.accepted, @districts[at].accepted) }

  // Every valid report is offered to its district, and no other report is.
  claim succeeds == any was in old @districts {
    was.place.id == report.district and report.is_valid(@candidates, was.place.registered)
  }

  claim if succeeds {
    every at, was in old @districts {
      if was.place.id == report.district {
        report.check(@candidates, was.place.registered) returns version
          and is_offer(was, version, result, @districts[at])
      }
    }
  }

  // A disputed report is refused and remembered. Any other can only end disputes, by being
  // accepted or held.
  claim if (old self).disputes_with(report) {
    fails
      and is_raised(old @disputes, report.district, report.sequence, report.registered, @disputes)
  } else if succeeds {
    every each in @districts {
      if each.place.id == report.district {
        if result == :held {
          is_ended_by_hold(old @disputes, each.place, report.sequence, @disputes)
        } else {
          is_ended_by_acceptance(old @disputes, each, @disputes)
        }
      }
    }
  } else {
    identical(@disputes, old @disputes)
  }

  if @is_disputed(report) {
    @disputes.raise(report.district, report.sequence, report.registered)
  }

  at = @position(report.district)
  version = report.check(@candidates, @districts[at].place.registered)
  outcome = @districts[at].offer(version)
  if outcome == :held {
    @disputes.end_by_hold(@districts[at].place, version.sequence)
  } else {
    @disputes.end_by_acceptance(@districts[at])
  }

  outcome
}

spec fn Tally.disputes_with(self, report: Report) -> Bool {
  report.registered > 0
    and report.is_valid(@candidates, report.registered)
    and every each in @districts {
      if each.place.id == report.district {
        report.registered > each.place.registered and report.sequence > each.accepted.sequence
      }
    }
}

fn Tally.is_disputed(self, report: Report) -> Bool {
  claim result == @disputes_with(report)

  if report.registered <= @registered(report.district) { return false }
  version = report.check(@candidates, report.registered) catch _ { return false }
  version.sequence > @accepted_sequence(report.district)
}

pub fn Tally.has_district(self, id: Str) -> Bool {
  claim result == any each in @districts { each.place.id == id }

  @positions.has(id)
}

// A district that the election omits has no voters.
pub fn Tally.registered(self, id: Str) -> People {
  if @positions.get(id) is some(at) { @districts[at].place.registered } else { 0 }
}

pub fn Tally.accepted_sequence(self, id: Str) -> Sequence {
  if @positions.get(id) is some(at) { @districts[at].accepted.sequence } else { 0 }
}

pub fn Tally.awaits(self, id: Str, sequence: Int) -> Bool {
  @positions.get(id) is some(at) and @districts[at].awaits(sequence)
}

pub type Decision = approve | reject

// Returns false if that version isn't waiting for this decision.
pub fn Tally.decide(edit self, decision: Decision, id: Str, sequence: Int) -> Bool {
  claim every at, was in old @districts { was.place.id == id or @districts[at] == was }
  spec had_dispute = (old @disputes).figure(id, sequence) > 0
  claim succeeds == ((old self).has_district(id) or (decision == :reject and had_dispute))
  claim if succeeds {
    every at, was in old @districts {
      if was.place.id == id {
        match decision {
          :approve => is_approval(was, sequence, result, @districts[at])
            and is_ended_by_acceptance(old @disputes, @districts[at], @disputes)
          :reject => is_rejection(was, sequence, was.holds(sequence), @districts[at])
            and result == (was.holds(sequence) or had_dispute)
        }
      }
    }
  }

  // A dispute can be rejected even if the election omits its district.
  claim if decision == :reject {
    is_ended_by_rejection(old @disputes, id, sequence, @disputes)
  }

  claim if decision == :reject and had_dispute { succeeds and result }
  claim if decision == :approve and fails { identical(@disputes, old @disputes) }

  match decision {
    :approve => {
      at = @position(id)
      was_waiting = @districts[at].approve(sequence)
      @disputes.end_by_acceptance(@districts[at])
      was_waiting
    }
    :reject => {
      was_disputed = @disputes.end_by_rejection(id, sequence)
      if was_disputed and not @has_district(id) { return true }
      at = @position(id)
      was_held = @districts[at].reject(sequence)
      was_held or was_disputed
    }
  }
}

fn Tally.position(self, id: Str) -> Size { @positions.get(id) else fail UnknownDistrict { id } }
