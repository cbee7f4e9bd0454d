// Decides which of a district's versions counts, and which ones wait for an editor.
import ./election { Place }
import ./version { Version, is_possible }

pub type District {
  pub readonly place: Place,
  pub readonly accepted: Version,
  pub readonly held: List<Version> = [],
}
  // No version that's kept has more voters than are registered.
  claim is_possible(@accepted, @accepted.votes.size, @place.registered)
  claim every version in @held {
    is_possible(version, @accepted.votes.size, @place.registered)
  }
  // Only a version that could still be accepted stays held.
  claim every version in @held { version.sequence > @accepted.sequence }
  // An older version never displaces a newer one, and neither does one with the same number.
  claim every method {
    @accepted == old @accepted or @accepted.sequence > (old @accepted).sequence
  }
  claim every method {
    @place == old @place and @accepted.votes.size == (old @accepted).votes.size
  }

pub fn District.new(place: Place, candidate_count: Size) -> District {
  District { place, accepted: Version.before_counting(candidate_count) }
}

// What became of a version that passed its checks.
pub type Outcome =
  | accepted
  | held
  | known     // this very version has come before
  | stale     // a newer one has been accepted
  | conflict  // its number has been used for other counts

// Whether some count in `later` is below the same count in `earlier`.
fn goes_down(earlier: Version, later: Version) -> Bool {
  require earlier.votes.size == later.votes.size
  claim result == not grows_into(earlier, later)

  later.blank < earlier.blank
    or later.null < earlier.null
    or later.absent < earlier.absent
    or any at in 0..later.votes.size { later.votes[at] < earlier.votes[at] }
}

// Counting more ballots could turn `earlier` into `later`.
pub spec fn grows_into(earlier: Version, later: Version) -> Bool {
  earlier.votes.size == later.votes.size
    and earlier.blank <= later.blank
    and earlier.null <= later.null
    and earlier.absent <= later.absent
    and every at, votes in earlier.votes { votes <= later.votes[at] }
}

pub fn District.offer(edit self, version: Version) -> Outcome {
  proved require is_possible(version, @accepted.votes.size, @place.registered)

  // The feed alone never lowers a count.
  claim grows_into(old @accepted, @accepted)
  claim @accepted == if result == :accepted { version } else { old @accepted }

  // A newer version with an unused number is always accepted, or else held.
  claim if (old self).is_news(version) {
    if grows_into(old @accepted, version) {
      result == :accepted
    } else {
      result == :held and @held.has(version)
    }
  } else {
    self == old self
  }

  // A version stays held until a newer one is accepted.
  claim every each in old @held { each.sequence <= @accepted.sequence or @held.has(each) }

  if version.sequence < @accepted.sequence { return :stale }
  if @numbered(version.sequence) is some(first) {
    return if first == version { :known } else { :conflict }
  }

  if goes_down(@accepted, version) {
    @held.push(version)
    return :held
  }

  @accept(version)
  :accepted
}

spec fn District.is_news(self, version: Version) -> Bool {
  version.sequence > @accepted.sequence
    and every each in @held { each.sequence != version.sequence }
}

fn District.numbered(self, sequence: Int) -> Version? {
  if @accepted.sequence == sequence { return @accepted }
  @held.first_where(version => version.sequence == sequence)
}

fn District.accept(edit self, version: Version) {
  proved require is_possible(version, @accepted.votes.size, @place.registered)
  proved require version.sequence > @accepted.sequence

  @accepted = version
  @held.retain(each => each.sequence > version.sequence)
}
