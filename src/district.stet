// Decides which of a district's versions counts, and which ones wait for an editor.
import ./election { Place }
import ./ledger { History }
import ./version { Version, is_possible }

pub type District {
  pub readonly place: Place,
  pub readonly accepted: Version,
  pub readonly held: List<Version> = [],
  // Remembered so that a file that's still in the inbox isn't held again.
  pub readonly rejected: List<Version> = [],
  // While the district is embargoed, the version that's shown in place of the accepted one. It's
  // version 0, unless a count was published before the embargo, since that mustn't go down.
  pub readonly stand_in: Version? = none,
}
  // No version that's kept has more voters than are registered.
  claim is_possible(@accepted, @accepted.votes.size, @place.registered)
  claim every version in @held { may_follow(@accepted, version, @place.registered) }
  claim every version in @rejected { may_follow(@accepted, version, @place.registered) }
  claim if @stand_in is some(version) { may_stand_in(version, @accepted, @place.registered) }
  // A district that hasn't reported has nothing to lose, so the ledger can leave it out.
  claim @accepted.sequence > 0 or (is_zero(@accepted) and @held.is_empty() and @rejected.is_empty())
  // An older version never displaces a newer one, and neither does one with the same number.
  claim every method {
    @accepted == old @accepted or @accepted.sequence > (old @accepted).sequence
  }
  claim every method {
    @place == old @place and @accepted.votes.size == (old @accepted).votes.size
  }
  // No file and no decision gets past an embargo.
  claim every method { @stand_in == old @stand_in }

// Only a version that could still be accepted is kept beside the accepted one.
spec fn may_follow(accepted: Version, version: Version, registered: Int) -> Bool {
  version.sequence > accepted.sequence and is_possible(version, accepted.votes.size, registered)
}

spec fn may_stand_in(version: Version, accepted: Version, registered: Int) -> Bool {
  version.sequence <= accepted.sequence
    and is_possible(version, accepted.votes.size, registered)
    and (version.sequence > 0 or is_zero(version))
}

spec fn is_zero(version: Version) -> Bool {
  (version.blank, version.null, version.absent) == (0, 0, 0)
    and every votes in version.votes { votes == 0 }
}

pub fn District.new(place: Place, candidate_count: Size, is_embargoed: Bool) -> District {
  nothing = Version.before_counting(candidate_count)
  District { place, accepted: nothing, stand_in: if is_embargoed { nothing } else { none } }
}

pub fn District.is_embargoed(self) -> Bool { @stand_in is not none }

// The district, with nothing that an embargo withholds.
pub fn District.as_shown(self) -> District {
  stand_in = @stand_in else return self
  District { place: @place, accepted: stand_in, stand_in }
}

// The rejected versions that an electorate has room for. A mend forgets the others.
pub spec fn remembered(rejected: [Version], registered: Int) -> [Version] {
  rejected.filter(each => each.votes.sum() + each.blank + each.null + each.absent <= registered)
}

// A district with this electorate could have reported these versions.
pub spec fn could_have(
  history: History,
  candidate_count: Int,
  registered: Int,
  is_embargoed: Bool,
) -> Bool {
  history.accepted.sequence > 0
    and is_possible(history.accepted, candidate_count, registered)
    and (every version in history.held { may_follow(history.accepted, version, registered) })
    and (every version in remembered(history.rejected, registered) {
      may_follow(history.accepted, version, registered)
    })
    and (not is_embargoed or may_stand_in(history.shown(), history.accepted, registered))
}

pub spec fn District.has_history(self, history: History) -> Bool {
  @accepted == history.accepted
    and @held == history.held
    and @rejected == remembered(history.rejected, @place.registered)
    and (@stand_in is none or @stand_in == history.shown())
}

// Returns none if the history breaks a District's rules, as when the electorate has been lowered.
pub fn District.restore(
  place: Place,
  candidate_count: Size,
  is_embargoed: Bool,
  history: History,
) -> District? {
  claim (result is not none) == could_have(history, candidate_count, place.registered, is_embargoed)
  claim if result is some(district) {
    district.place == place
      and district.is_embargoed() == is_embargoed
      and district.has_history(history)
      and district.accepted.votes.size == candidate_count
  }

  History { accepted, held, .. } = history
  rejected = history.rejected.filter(each => each.uncounted(place.registered) >= 0)
  if accepted.sequence == 0 or not accepted.fits(candidate_count, place.registered) { return none }
  if not (held + rejected).all(
    each => each.sequence > accepted.sequence and each.fits(candidate_count, place.registered)
  ) {
    return none
  }

  if not is_embargoed { return District { place, accepted, held, rejected } }

  stand_in = history.shown()
  if stand_in.sequence > accepted.sequence or not stand_in.fits(candidate_count, place.registered) {
    return none
  }

  if stand_in.sequence == 0 and stand_in != Version.before_counting(candidate_count) { return none }
  District { place, accepted, held, rejected, stand_in }
}

pub fn District.history(self) -> History {
  History { accepted: @accepted, held: @held, rejected: @rejected, stand_in: @stand_in }
}

// What became of a version that passed its checks.
pub type Outcome =
  | accepted
  | held
  | known     // this very version has come before
  | stale     // a newer one has been accepted
  | conflict  // its number has been used for other counts

// Whether some count in `later` is below the same count in `earlier`.
fn goes_down(earlier: Version, later: Version) -> Bool {
  require earlier.votes.size == later.votes.size
  claim result == not grows_into(earlier, later)

  later.blank < earlier.blank
    or later.null < earlier.null
    or later.absent < earlier.absent
    or any at in 0..later.votes.size { later.votes[at] < earlier.votes[at] }
}

// Counting more ballots could turn `earlier` into `later`.
pub spec fn grows_into(earlier: Version, later: Version) -> Bool {
  earlier.votes.size == later.votes.size
    and earlier.blank <= later.blank
    and earlier.null <= later.null
    and earlier.absent <= later.absent
    and every at, votes in earlier.votes { votes <= later.votes[at] }
}

// A newer version with an unused number is always accepted, or else held. No other changes
// anything.
pub spec fn is_offer(was: District, version: Version, outcome: Outcome, now: District) -> Bool {
  if not was.is_news(version.sequence) {
    now == was and outcome is :known | :stale | :conflict
  } else if grows_into(was.accepted, version) {
    outcome == :accepted and now.accepted == version and keeps_newer(was, now)
  } else {
    outcome == :held
      and now.accepted == was.accepted
      and now.held == was.held + [version]
      and now.rejected == was.rejected
  }
}

// Accepting a version ends the wait of older ones, and of no others.
spec fn keeps_newer(was: District, now: District) -> Bool {
  now.held == was.held.filter(each => each.sequence > now.accepted.sequence)
    and now.rejected == was.rejected.filter(each => each.sequence > now.accepted.sequence)
}

pub fn District.offer(edit self, version: Version) -> Outcome {
  proved require is_possible(version, @accepted.votes.size, @place.registered)
  claim is_offer(old self, version, result, self)

  if version.sequence < @accepted.sequence { return :stale }
  if @numbered(version.sequence) is some(first) {
    return if first == version { :known } else { :conflict }
  }

  if goes_down(@accepted, version) {
    @held.push(version)
    return :held
  }

  @accept(version)
  :accepted
}

spec fn District.is_news(self, sequence: Int) -> Bool {
  sequence > @accepted.sequence
    and (every each in @held { each.sequence != sequence })
    and (every each in @rejected { each.sequence != sequence })
}

// Whether this number is new and still free, so that an offer with it would be accepted or held.
pub fn District.is_unused_number(self, sequence: Int) -> Bool {
  claim result == @is_news(sequence)

  sequence > @accepted.sequence
    and not @held.any(each => each.sequence == sequence)
    and not @rejected.any(each => each.sequence == sequence)
}

// What's accepted is the approved version, or a later held one in which no count is lower. Nothing
// stays held that only adds to it.
pub spec fn is_approval(was: District, sequence: Int, was_waiting: Bool, now: District) -> Bool {
  was_waiting == (was.held + was.rejected).any(version => version.sequence == sequence)
    and if was_waiting {
      (any approved in was.held + was.rejected {
        approved.sequence == sequence
          and grows_into(approved, now.accepted)
          and (now.accepted == approved
            or (now.accepted.sequence > sequence and was.held.has(now.accepted)))
      })
        and keeps_newer(was, now)
        and every each in now.held { not grows_into(now.accepted, each) }
    } else {
      now == was
    }
}

// Accepts a held version, or one that was rejected by mistake. Later held versions that grow from
// it are no longer suspicious, so they follow it. Returns false if no such version is waiting.
pub fn District.approve(edit self, sequence: Int) -> Bool {
  claim is_approval(old self, sequence, result, self)

  if sequence <= @accepted.sequence { return false }
  approved = @numbered(sequence) else return false
  var latest = copy approved
  in_order = @held.sorted_by(each => each.sequence)
  for at, version in in_order {
    // No step goes down, so no count ends below what the editor approved.
    invariant latest.sequence >= sequence and grows_into(approved, latest)
    invariant every done in 0..at {
      in_order[done].sequence <= latest.sequence or not grows_into(latest, in_order[done])
    }

    if version.sequence > latest.sequence and not goes_down(latest, version) { latest = version }
  }

  @accept(latest)
  true
}

pub spec fn District.holds(self, sequence: Int) -> Bool {
  @held.any(version => version.sequence == sequence)
}

pub spec fn is_rejection(was: District, sequence: Int, was_held: Bool, now: District) -> Bool {
  was_held == was.holds(sequence)
    and now.accepted == was.accepted
    and now.held == was.held.filter(version => version.sequence != sequence)
    and now.rejected == was.rejected + was.held.filter(version => version.sequence == sequence)
}

// Sets a held version aside. Returns false if no version with that number is held.
pub fn District.reject(edit self, sequence: Int) -> Bool {
  claim is_rejection(old self, sequence, result, self)

  unwanted = @held.filter(version => version.sequence == sequence)
  @rejected.extend(unwanted)
  @held.retain(version => version.sequence != sequence)
  not unwanted.is_empty()
}

fn District.numbered(self, sequence: Int) -> Version? {
  if @accepted.sequence == sequence { return @accepted }
  (@held + @rejected).first_where(version => version.sequence == sequence)
}

fn District.accept(edit self, version: Version) {
  proved require may_follow(@accepted, version, @place.registered)

  @accepted = version
  @held.retain(each => each.sequence > version.sequence)
  @rejected.retain(each => each.sequence > version.sequence)
}
