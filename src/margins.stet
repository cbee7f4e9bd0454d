// The ways that the count could end, and how low they could take a margin.
import ./disputes { Disputes }
import ./district { District, grows_into }
import ./election { People }
import ./tally { Tally }
import ./version { Version, is_possible }

// One side's votes less the other's. In each of these, one voter can take at most 1 off the margin.
pub type Contest =
  | over_rival(candidate: Size, rival: Size)
  | over_the_rest(candidate: Size)  // above 0 if they have more than half of the valid votes
  | the_rest_over(candidate: Size)  // below 0 if they have

// Each candidate's votes in these districts' accepted versions.
pub fn add_votes(districts: [District], candidate_count: Size) -> List<Int> {
  claim result.size == candidate_count
    and every at, votes in result { votes == total_votes(districts, at) }

  List.filled_by(candidate_count, at => districts.sum(each => Int(each.accepted.votes[at])))
}

// A tally whose worst margins can be asked for. A disputed district that the election omits counts
// against every place, so those are added up just once.
pub type Outlook { pub readonly tally: read Tally, omitted_voters: Int }
  claim @omitted_voters == omitted_figures(@tally)

pub fn Outlook.new(tally: Tally) -> Outlook {
  claim identical(result.tally, tally)

  Outlook { tally, omitted_voters: omitted(tally).sum(id => Int(tally.disputes.highest(id))) }
}

// The margin over these districts, if all that's still open goes the other side's way.
pub fn Outlook.worst_margin(self, districts: [District], contest: Contest) -> Int {
  claim result == total_floor(@tally, districts, contest)

  var total = 0
  for each in districts { total += worst_in(each, @tally.disputes, contest) }

  total - @omitted_voters
}

// The most voters that there could be in the disputed districts that the election omits.
spec fn omitted_figures(tally: Tally) -> Int {
  omitted(tally).sum(id => tally.disputes.highest(id))
}

// The districts that only their disputes tell of.
pub fn omitted(tally: Tally) -> List<Text> {
  claim every id in result {
    not tally.has_district(id)
      and tally.disputes.highest(id) > 0
      and result.count(each => each == id) == 1
  }

  claim every id: Text {
    tally.has_district(id) or tally.disputes.highest(id) == 0 or result.has(id)
  }

  tally.disputes.districts().filter(id => not tally.has_district(id))
}

// A district with disputes is wholly open, with the most voters that anyone gives it. So is an
// embargoed one, whose stand-in may since have been revised. In any other, an editor could approve
// any of the held versions, or none of them.
fn worst_in(district: District, disputes: Disputes, contest: Contest) -> Int {
  claim result == floor(district, disputes, contest)

  disputed = disputes.highest(district.place.id)
  registered = district.place.registered
  if disputed > 0 { return -max(disputed, registered) }
  if district.is_embargoed() { return -registered }

  var worst = worst_from(district.accepted, registered, contest)
  for held in district.held { worst = min(worst, worst_from(held, registered, contest)) }

  worst
}

fn worst_from(version: Version, registered: People, contest: Contest) -> Int {
  claim result == floor_from(version, registered, contest)

  votes = version.votes
  margin = match contest {
    :over_rival(candidate, rival) => votes[candidate] - votes[rival]
    :over_the_rest(candidate) => 2 * votes[candidate] - votes.sum()
    :the_rest_over(candidate) => votes.sum() - 2 * votes[candidate]
  }

  margin - version.uncounted(registered)
}

// The last count of each of a place's districts, and of each disputed one that the election omits.
pub spec data Ending { listed: List<Version>, omitted: List<Version> }

pub spec fn Ending.votes(self, candidate: Int) -> Int {
  (@listed + @omitted).sum(last => votes_in(last, candidate))
}

pub spec fn Ending.valid_votes(self) -> Int { (@listed + @omitted).sum(last => last.votes.sum()) }

pub spec fn is_ending(ending: Ending, tally: Tally, districts: [District]) -> Bool {
  ending.listed.size == districts.size
    and (every at, last in ending.listed { could_end_as(districts[at], tally.disputes, last) })
    and ending.omitted.size == omitted(tally).size
    and every at, last in ending.omitted {
      fits_a_dispute(omitted(tally)[at], tally.disputes, last)
    }
}

// The count could end this way in the district: by growing from its accepted version or from a held
// one, with no more voters than are registered, or in any way at all that a disputed figure allows.
// A district that's disputed or embargoed needn't grow from anything.
pub spec fn could_end_as(district: District, disputes: Disputes, ending: Version) -> Bool {
  fits_a_dispute(district.place.id, disputes, ending)
    or (is_possible(ending, district.accepted.votes.size, district.place.registered)
      and (disputes.highest(district.place.id) > 0
        or district.is_embargoed()
        or grows_into(district.accepted, ending)
        or any held in district.held { grows_into(held, ending) }))
}

pub spec fn fits_a_dispute(id: Str, disputes: Disputes, ending: Version) -> Bool {
  any sequence: Int {
    disputes.figure(id, sequence) > 0 and ending.votes.sum() <= disputes.figure(id, sequence)
  }
}

pub spec fn votes_in(version: Version, candidate: Int) -> Int {
  version.votes.get(candidate) else 0
}

pub spec fn total_votes(districts: [District], candidate: Int) -> Int {
  districts.sum(each => votes_in(each.accepted, candidate))
}

spec fn margin_in(version: Version, contest: Contest) -> Int {
  match contest {
    :over_rival(candidate, rival) => votes_in(version, candidate) - votes_in(version, rival)
    :over_the_rest(candidate) => 2 * votes_in(version, candidate) - version.votes.sum()
    :the_rest_over(candidate) => version.votes.sum() - 2 * votes_in(version, candidate)
  }
}

pub spec fn total_floor(tally: Tally, districts: [District], contest: Contest) -> Int {
  districts.sum(each => floor(each, tally.disputes, contest)) - omitted_figures(tally)
}

// The lowest that the margin can end in this district.
spec fn floor(district: District, disputes: Disputes, contest: Contest) -> Int {
  disputed = disputes.highest(district.place.id)
  if disputed > 0 { return -max(disputed, district.place.registered) }
  if district.is_embargoed() { return -district.place.registered }
  floor_among(district.accepted, district.held, district.place.registered, contest)
}

spec fn floor_among(accepted: Version, held: [Version], registered: Int, contest: Contest) -> Int {
  claim result <= floor_from(accepted, registered, contest)
  claim every version in held { result <= floor_from(version, registered, contest) }

  last = held.last() else return floor_from(accepted, registered, contest)
  min(
    floor_among(accepted, held[..held.size - 1], registered, contest),
    floor_from(last, registered, contest),
  )
}

spec fn floor_from(version: Version, registered: Int, contest: Contest) -> Int {
  counted = version.votes.sum() + version.blank + version.null + version.absent
  margin_in(version, contest) - (registered - counted)
}

// No ending takes a margin below its floor.
pub proof fn no_ending_is_worse(
  tally: Tally,
  districts: [District],
  ending: Ending,
  contest: Contest,
) {
  require every each in districts { tally.districts.has(each) }
  require is_ending(ending, tally, districts)
  claim total_floor(tally, districts, contest) <= match contest {
    :over_rival(candidate, rival) => ending.votes(candidate) - ending.votes(rival)
    :over_the_rest(candidate) => 2 * ending.votes(candidate) - ending.valid_votes()
    :the_rest_over(candidate) => ending.valid_votes() - 2 * ending.votes(candidate)
  }

  floors_add_up(districts, tally.disputes, ending.listed, contest)
  figures_add_up(omitted(tally), tally.disputes, ending.omitted, contest)
  margins_add_up(ending.listed + ending.omitted, contest)
}

// What's true in every ending of the count that's shown is true in every ending of the real one.
pub proof fn embargo_hides_no_ending(district: District, disputes: Disputes, ending: Version) {
  claim if could_end_as(district, disputes, ending) {
    could_end_as(district.as_shown(), disputes, ending)
  }
}

// The count could stop where it is, so no floor is above the margin that it has now.
pub proof fn count_could_stop(tally: Tally, contest: Contest) {
  spec districts = tally.districts
  spec valid_votes = districts.sum(each => each.accepted.votes.sum())
  claim total_floor(tally, districts, contest) <= match contest {
    :over_rival(candidate, rival) =>
      total_votes(districts, candidate) - total_votes(districts, rival)
    :over_the_rest(candidate) => 2 * total_votes(districts, candidate) - valid_votes
    :the_rest_over(candidate) => valid_votes - 2 * total_votes(districts, candidate)
  }

  spec accepted = districts.map(each => each.accepted)
  floors_add_up(districts, tally.disputes, accepted, contest)
  margins_add_up(accepted, contest)
}

proof fn margins_add_up(versions: [Version], contest: Contest) {
  spec valid_votes = versions.sum(each => each.votes.sum())
  claim versions.sum(each => margin_in(each, contest)) == match contest {
    :over_rival(candidate, rival) =>
      versions.sum(each => votes_in(each, candidate)) - versions.sum(each => votes_in(each, rival))
    :over_the_rest(candidate) => 2 * versions.sum(each => votes_in(each, candidate)) - valid_votes
    :the_rest_over(candidate) => valid_votes - 2 * versions.sum(each => votes_in(each, candidate))
  }

  if versions.size > 0 { margins_add_up(versions[..versions.size - 1], contest) }
}

proof fn floors_add_up(
  districts: [District],
  disputes: Disputes,
  endings: [Version],
  contest: Contest,
) {
  require endings.size == districts.size
  require every at, ending in endings { could_end_as(districts[at], disputes, ending) }
  claim endings.sum(ending => margin_in(ending, contest))
    >= districts.sum(each => floor(each, disputes, contest))

  if districts.size > 0 {
    last = districts.size - 1
    floors_add_up(districts[..last], disputes, endings[..last], contest)
    floor_holds(districts[last], disputes, endings[last], contest)
  }
}

proof fn figures_add_up(ids: [Text], disputes: Disputes, endings: [Version], contest: Contest) {
  require endings.size == ids.size
  require every at, ending in endings { fits_a_dispute(ids[at], disputes, ending) }
  claim endings.sum(ending => margin_in(ending, contest)) >= -ids.sum(id => disputes.highest(id))

  if ids.size > 0 {
    last = ids.size - 1
    figures_add_up(ids[..last], disputes, endings[..last], contest)
  }
}

proof fn floor_holds(district: District, disputes: Disputes, ending: Version, contest: Contest) {
  require could_end_as(district, disputes, ending)
  claim margin_in(ending, contest) >= floor(district, disputes, contest)

  prove every start in [district.accepted] + district.held {
    if grows_into(start, ending)
        and is_possible(ending, ending.votes.size, district.place.registered) {
      margin_in(ending, contest) >= floor_from(start, district.place.registered, contest)
    }
  } by {
    // Only the uncounted voters can be added, and each takes at most 1 off the margin.
    growth_is_limited(start, ending, contest)
  }
}

// One side keeps its votes, and the other gains at most those that are added.
proof fn growth_is_limited(start: Version, ending: Version, contest: Contest) {
  claim if grows_into(start, ending) {
    margin_in(start, contest) - margin_in(ending, contest) <= ending.votes.sum() - start.votes.sum()
  }

  if grows_into(start, ending) {
    // No candidate loses votes, or gains more than all of them do together.
    prove every at: Int {
      0 <= votes_in(ending, at) - votes_in(start, at) <= ending.votes.sum() - start.votes.sum()
    }
  }
}
