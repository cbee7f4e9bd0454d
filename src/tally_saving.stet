// Turns a tally into a ledger and back, even if the election has been mended in between.
part of tally

// The ledger has all the versions of each district that has reported, and no others but rejected
// ones that a mend has left no room for.
pub spec fn Tally.is_recorded_in(self, saved: Ledger) -> Bool {
  saved.candidates == @candidates
    and (every each in @districts { is_entry(saved.districts.get(each.place.id), each) })
    and (every id, _ in saved.districts { @positions.has(id) })
}

spec fn is_entry(entry: History?, district: District) -> Bool {
  if entry is some(history) {
    district.accepted.sequence > 0 and district.has_history(history)
  } else {
    district.accepted.sequence == 0
  }
}

// These are the saved disputes, but for any that an accepted version has ended.
pub spec fn Tally.keeps_disputes(self, saved: Disputes) -> Bool {
  has_same_rejections(saved, @disputes) and every id: Text, number: Int {
    @disputes.figure(id, number)
      == if any each in @districts { each.place.id == id and has_accepted_through(each, number) } {
        0
      } else {
        saved.figure(id, number)
      }
  }
}

// The count in the ledger can go on in this election.
pub spec fn suits(saved: Ledger, election: Election) -> Bool {
  saved.candidates == election.candidates and every id, history in saved.districts {
    any place in election.districts {
      place.id == id
        and could_have(
          history,
          election.candidates.size,
          place.registered,
          election.embargoed.has(place.state),
        )
    }
  }
}

pub fn Tally.restore(election: Election, saved: Ledger) -> Tally {
  proved require has_distinct_ids(election.districts)
  claim succeeds == suits(saved, election)
  claim if succeeds { result.is_for(election) and result.is_recorded_in(saved) }
  claim if succeeds { result.keeps_disputes(saved.disputes) }

  if saved.candidates != election.candidates { fail Mismatch.other_candidates }

  Tally { candidates, districts: empty, positions, .. } = Tally.new(election)
  var districts = empty
  for id, history in saved.districts {
    invariant districts.size == election.districts.size
    invariant every at, each in districts {
      each.place == election.districts[at]
        and each.is_embargoed() == election.embargoed.has(each.place.state)
        and each.accepted.votes.size == candidates.size
    }

    invariant every each in districts {
      if _rest.has(each.place.id) {
        each.accepted.sequence == 0
      } else {
        is_entry(saved.districts.get(each.place.id), each)
      }
    }

    invariant every done, _ in saved.districts { _rest.has(done) or positions.has(done) }

    at = positions.get(id) else fail Mismatch.district_is_gone(id)
    district = districts[at]
    districts[at] = District.restore(
      district.place,
      candidates.size,
      district.is_embargoed(),
      history,
    ) else fail Mismatch.does_not_fit(id)
  }

  // This ends no dispute that tally saved, as `mending_ends_no_dispute` proves. But a ledger that
  // was edited by hand could have one that's no newer than its accepted version, which no Tally
  // may.
  var disputes = saved.disputes
  for each in districts { disputes.end_by_acceptance(each) }

  Tally { candidates, districts, disputes, positions }
}

pub fn Tally.ledger(self) -> Ledger {
  claim @is_recorded_in(result) and identical(result.disputes, @disputes)
  claim every each in @districts {
    if result.districts.get(each.place.id) is some(history) { history == each.history() }
  }

  var districts = Map<Text, History>()
  for at, each in @districts {
    invariant every done in 0..at {
      is_entry(districts.get(@districts[done].place.id), @districts[done])
    }

    invariant every id, history in districts {
      @positions.get(id) is some(done) and done < at and history == @districts[done].history()
    }

    if each.accepted.sequence > 0 { districts[each.place.id] = each.history() }
  }

  Ledger { candidates: @candidates, districts, disputes: @disputes }
}

// Saving a tally and restoring it always works, and gives back every district as it was.
pub proof fn restoring_undoes_saving(count: Tally, election: Election) {
  require count.is_for(election), has_distinct_ids(election.districts)
  claim Tally.restore(election, count.ledger()).districts == count.districts
}

// However the election is mended, no district that has reported gains a version, or loses any but
// the rejected ones that it no longer has room for.
pub proof fn mending_keeps_counts(count: Tally, mended: Election) {
  require has_distinct_ids(mended.districts)
  claim if Tally.restore(mended, count.ledger()) returns restored {
    every was in count.districts {
      was.accepted.sequence == 0 or any now in restored.districts {
        now.place.id == was.place.id
          and (now.accepted, now.held) == (was.accepted, was.held)
          and now.rejected == remembered(was.rejected, now.place.registered)
      }
    }
  }
}

// A mend only needs room for what's counted, held or shown, so no rejected version can stop it.
pub proof fn rejections_block_no_mend(count: Tally, mended: Election) {
  require has_distinct_ids(mended.districts), mended.candidates == count.candidates
  require every was in count.districts {
    was.accepted.sequence == 0 or any place in mended.districts {
      place.id == was.place.id
        and every version in [was.accepted, was.stand_in else was.accepted] + was.held {
          is_possible(version, count.candidates.size, place.registered)
        }
    }
  }

  claim suits(count.ledger(), mended)  // `restore` succeeds exactly then.

  prove every was in count.districts {
    every place in mended.districts {
      if was.accepted.sequence > 0 and place.id == was.place.id {
        could_have(
          was.history(),
          count.candidates.size,
          place.registered,
          mended.embargoed.has(place.state),
        )
      }
    }
  }
}

// However the election is mended, every dispute stays as it was. Their numbers begin at 1.
pub proof fn mending_ends_no_dispute(count: Tally, mended: Election) {
  require has_distinct_ids(mended.districts)
  claim if Tally.restore(mended, count.ledger()) returns restored {
    every id: Text, number: Int {
      if number >= 1 {
        restored.disputes.figure(id, number) == count.disputes.figure(id, number)
      }
    }
  }
}

// However the election is mended, what's shown of a district stays as it was, unless the district
// now has no embargo. Then its accepted version is shown.
pub proof fn only_lifting_shows_more(count: Tally, mended: Election) {
  require has_distinct_ids(mended.districts)
  claim if Tally.restore(mended, count.ledger()) returns restored {
    every was in count.districts {
      every now in restored.districts {
        if now.place.id == was.place.id and was.accepted.sequence > 0 {
          now.as_shown().accepted
            == if mended.embargoed.has(now.place.state) {
              was.as_shown().accepted
            } else {
              was.accepted
            }
        }
      }
    }
  }
}
