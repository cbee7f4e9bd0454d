// Who is ahead in the nation, a state or a city, and whether anything that's still to come could
// change that.
import json { Json }
import ./disputes { Disputes, has_no_ended_dispute }
import ./district { District, grows_into }
import ./election { People }
import ./tally { Tally }
import ./version { Version, is_possible }

pub data Lead {
  position: Size,  // among the candidates
  name: Text,
  margin: Int,        // over the runner-up
  worst_margin: Int,  // over any rival, if all that's held, uncounted or disputed goes their way
  safe: Bool,
}

pub Lead is Json

// The national lead.
pub fn find(tally: Tally) -> Lead? {
  require tally.candidates.size >= 2
  claim is_lead(result, tally, tally.districts)

  find_in(tally, tally.districts, omitted_voters(tally))
}

// The lead over these districts. Returns none while first place is tied, as it is before the first
// votes. The omitted voters count against every place, so the caller adds them up just once.
pub fn find_in(tally: Tally, districts: [District], omitted_total: Int) -> Lead? {
  require tally.candidates.size >= 2
  proved require omitted_total == omitted_figures(tally)
  claim is_lead(result, tally, districts)

  count = tally.candidates.size
  votes = List.filled_by(count, at => districts.sum(each => Int(each.accepted.votes[at])))
  leader = votes.find_max_by(total => total) else panic("there are candidates")
  prove every at in 0..count { votes[at] == total_votes(districts, at) }
  var margin = Int.max_value(), worst_margin = Int.max_value()
  for rival in 0..count {
    invariant if rival == 0 or (rival == 1 and leader == 0) {
      margin == Int.max_value() and worst_margin == Int.max_value()
    } else {
      is_least(
        margin,
        leader,
        rival,
        other => total_votes(districts, leader) - total_votes(districts, other),
      )
        and is_least(
          worst_margin,
          leader,
          rival,
          other => total_floor(tally, districts, leader, other),
        )
    }

    if rival == leader { continue }
    margin = min(margin, votes[leader] - votes[rival])
    worst_margin = min(worst_margin, worst_against(tally, districts, omitted_total, leader, rival))
  }

  if margin == 0 { return none }
  name = tally.candidates[leader]
  Lead { position: leader, name, margin, worst_margin, safe: worst_margin > 0 }
}

// There's a lead exactly when one candidate has more votes in these districts than each of the
// others.
pub spec fn is_lead(found: Lead?, tally: Tally, districts: [District]) -> Bool {
  count = tally.candidates.size
  lead = found else return every candidate in 0..count { not is_ahead(districts, count, candidate) }
  leader = lead.position
  leader < count
    and lead.name == tally.candidates[leader]
    and is_ahead(districts, count, leader)
    and is_least(
      lead.margin,
      leader,
      count,
      rival => total_votes(districts, leader) - total_votes(districts, rival),
    )
    and is_least(
      lead.worst_margin,
      leader,
      count,
      rival => total_floor(tally, districts, leader, rival),
    )
    and lead.safe == every rival in 0..count {
      rival == leader or total_floor(tally, districts, leader, rival) > 0
    }
}

spec fn total_votes(districts: [District], candidate: Int) -> Int {
  districts.sum(each => votes_in(each.accepted, candidate))
}

spec fn is_ahead(districts: [District], count: Int, leader: Int) -> Bool {
  every rival in 0..count {
    rival == leader or total_votes(districts, leader) > total_votes(districts, rival)
  }
}

// Among the first `count` candidates, this is the least margin that the leader has over a rival.
spec fn is_least(least: Int, leader: Int, count: Int, margin_over: fn(Int) -> Int) -> Bool {
  (every rival in 0..count { rival == leader or least <= margin_over(rival) })
    and any rival in 0..count { rival != leader and least == margin_over(rival) }
}

// The leader's margin over this rival, if all that's still open goes the rival's way.
fn worst_against(
  tally: Tally,
  districts: [District],
  omitted_total: Int,
  leader: Size,
  rival: Size,
) -> Int {
  proved require omitted_total == omitted_figures(tally)
  claim result == total_floor(tally, districts, leader, rival)

  var total = 0
  for each in districts { total += worst_in(each, tally.disputes, leader, rival) }

  total - omitted_total
}

// The most voters that there could be in the disputed districts that the election omits.
pub fn omitted_voters(tally: Tally) -> Int {
  claim result == omitted_figures(tally)

  omitted(tally).sum(id => Int(tally.disputes.highest(id)))
}

pub spec fn omitted_figures(tally: Tally) -> Int {
  omitted(tally).sum(id => tally.disputes.highest(id))
}

// The districts that only their disputes tell of.
pub fn omitted(tally: Tally) -> List<Text> {
  claim every id in result {
    not tally.has_district(id) and result.count(each => each == id) == 1
  }

  claim every id: Text {
    tally.has_district(id) or tally.disputes.highest(id) == 0 or result.has(id)
  }

  tally.disputes.open.keys().filter(id => not tally.has_district(id))
}

// A district with disputes is wholly open. In any other, an editor could approve any of the
// held versions, or none of them.
fn worst_in(district: District, disputes: Disputes, leader: Size, rival: Size) -> Int {
  claim result == floor(district, disputes, leader, rival)

  disputed = disputes.highest(district.place.id)
  if disputed > 0 { return -disputed }

  registered = district.place.registered
  var worst = worst_from(district.accepted, registered, leader, rival)
  for held in district.held {
    worst = min(worst, worst_from(held, registered, leader, rival))
  }

  worst
}

fn worst_from(version: Version, registered: People, leader: Size, rival: Size) -> Int {
  claim result == floor_from(version, registered, leader, rival)

  version.votes[leader] - version.votes[rival] - version.uncounted(registered)
}

// A leader who is called safe finishes ahead of every rival, however the count ends in each of the
// place's districts, and in each disputed one that the election omits.
pub proof fn safe_leader_wins(
  tally: Tally,
  districts: [District],
  lead: Lead,
  endings: [Version],
  omitted_endings: [Version],
  rival: Size,
) {
  require every each in districts { tally.districts.has(each) }
  require is_lead(lead, tally, districts), rival < tally.candidates.size
  require endings.size == districts.size
  require every at, ending in endings { could_end_as(districts[at], tally.disputes, ending) }
  require omitted_endings.size == omitted(tally).size
  require every at, ending in omitted_endings {
    fits_a_dispute(omitted(tally)[at], tally.disputes, ending)
  }

  claim if lead.safe and rival != lead.position {
    (endings + omitted_endings).sum(ending => votes_in(ending, lead.position))
      > (endings + omitted_endings).sum(ending => votes_in(ending, rival))
  }

  floors_add_up(districts, tally.disputes, endings, lead.position, rival)
  figures_add_up(omitted(tally), tally.disputes, omitted_endings, lead.position, rival)
}

// The count could end this way in the district: by growing from its accepted version or from a held
// one, with no more voters than are registered, or in any way at all that a disputed figure allows.
pub spec fn could_end_as(district: District, disputes: Disputes, ending: Version) -> Bool {
  fits_a_dispute(district.place.id, disputes, ending)
    or (is_possible(ending, district.accepted.votes.size, district.place.registered)
      and (grows_into(district.accepted, ending)
        or any held in district.held { grows_into(held, ending) }))
}

pub spec fn fits_a_dispute(id: Str, disputes: Disputes, ending: Version) -> Bool {
  any sequence: Int {
    disputes.figure(id, sequence) > 0 and ending.votes.sum() <= disputes.figure(id, sequence)
  }
}

pub spec fn votes_in(version: Version, candidate: Int) -> Int {
  version.votes.get(candidate) else 0
}

spec fn total_floor(tally: Tally, districts: [District], leader: Int, rival: Int) -> Int {
  districts.sum(each => floor(each, tally.disputes, leader, rival)) - omitted_figures(tally)
}

// The lowest that the leader's margin over the rival can end in this district.
spec fn floor(district: District, disputes: Disputes, leader: Int, rival: Int) -> Int {
  if disputes.highest(district.place.id) > 0 { return -disputes.highest(district.place.id) }
  floor_among(district.accepted, district.held, district.place.registered, leader, rival)
}

spec fn floor_among(
  accepted: Version,
  held: [Version],
  registered: Int,
  leader: Int,
  rival: Int,
) -> Int {
  claim result <= floor_from(accepted, registered, leader, rival)
  claim every version in held { result <= floor_from(version, registered, leader, rival) }

  last = held.last() else return floor_from(accepted, registered, leader, rival)
  min(
    floor_among(accepted, held[..held.size - 1], registered, leader, rival),
    floor_from(last, registered, leader, rival),
  )
}

spec fn floor_from(version: Version, registered: Int, leader: Int, rival: Int) -> Int {
  counted = version.votes.sum() + version.blank + version.null + version.absent
  votes_in(version, leader) - votes_in(version, rival) - (registered - counted)
}

proof fn floors_add_up(
  districts: [District],
  disputes: Disputes,
  endings: [Version],
  leader: Int,
  rival: Int,
) {
  require every each in districts { has_no_ended_dispute(each, disputes) }
  require endings.size == districts.size
  require every at, ending in endings { could_end_as(districts[at], disputes, ending) }
  claim endings.sum(ending => votes_in(ending, leader))
      - endings.sum(ending => votes_in(ending, rival))
    >= districts.sum(each => floor(each, disputes, leader, rival))

  if districts.size > 0 {
    last = districts.size - 1
    floors_add_up(districts[..last], disputes, endings[..last], leader, rival)
    floor_holds(districts[last], disputes, endings[last], leader, rival)
  }
}

proof fn figures_add_up(
  ids: [Text],
  disputes: Disputes,
  endings: [Version],
  leader: Int,
  rival: Int,
) {
  require endings.size == ids.size
  require every at, ending in endings { fits_a_dispute(ids[at], disputes, ending) }
  claim endings.sum(ending => votes_in(ending, rival))
      - endings.sum(ending => votes_in(ending, leader))
    <= ids.sum(id => disputes.highest(id))

  if ids.size > 0 {
    last = ids.size - 1
    figures_add_up(ids[..last], disputes, endings[..last], leader, rival)
  }
}

// Without a dispute, the leader keeps their votes, and the rival gains at most those uncounted.
proof fn floor_holds(
  district: District,
  disputes: Disputes,
  ending: Version,
  leader: Int,
  rival: Int,
) {
  require has_no_ended_dispute(district, disputes), could_end_as(district, disputes, ending)
  claim votes_in(ending, leader) - votes_in(ending, rival)
    >= floor(district, disputes, leader, rival)
}
