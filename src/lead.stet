// Who is ahead nationally, and whether anything that's still to come could change that.
import json { Json }
import ./district { District, grows_into }
import ./election { People }
import ./tally { Tally }
import ./version { Version, is_possible }

pub data Lead {
  position: Size,  // among the candidates
  name: Text,
  margin: Int,        // over the runner-up
  worst_margin: Int,  // over any rival, if every hold and every uncounted voter goes their way
  safe: Bool,
}

pub Lead is Json

// Returns none while first place is tied, as it is before the first votes.
pub fn find(tally: Tally) -> Lead? {
  require tally.candidates.size >= 2
  claim if result is some(lead) {
    lead.position < tally.candidates.size and lead.name == tally.candidates[lead.position]
  }

  claim if result is some(lead) {
    lead.safe == every rival in 0..tally.candidates.size {
      rival == lead.position or tally.districts.sum(each => floor(each, lead.position, rival)) > 0
    }
  }

  // There's a lead exactly when one candidate has more votes than each of the others.
  claim if result is some(lead) {
    is_ahead(tally, lead.position)
  } else {
    every candidate in 0..tally.candidates.size { not is_ahead(tally, candidate) }
  }

  claim if result is some(lead) {
    is_least(
      lead.margin,
      lead.position,
      tally.candidates.size,
      rival => national_votes(tally, lead.position) - national_votes(tally, rival),
    )
  }

  claim if result is some(lead) {
    is_least(
      lead.worst_margin,
      lead.position,
      tally.candidates.size,
      rival => tally.districts.sum(each => floor(each, lead.position, rival)),
    )
  }

  count = tally.candidates.size
  votes = List.filled_by(count, at => tally.districts.sum(each => Int(each.accepted.votes[at])))
  leader = votes.find_max_by(total => total) else panic("there are candidates")
  prove every at in 0..count { votes[at] == national_votes(tally, at) }
  var margin = Int.max_value(), worst_margin = Int.max_value()
  for rival in 0..count {
    invariant if rival == 0 or (rival == 1 and leader == 0) {
      margin == Int.max_value() and worst_margin == Int.max_value()
    } else {
      is_least(
        margin,
        leader,
        rival,
        other => national_votes(tally, leader) - national_votes(tally, other),
      )
        and is_least(
          worst_margin,
          leader,
          rival,
          other => tally.districts.sum(each => floor(each, leader, other)),
        )
    }

    if rival == leader { continue }
    margin = min(margin, votes[leader] - votes[rival])
    worst_margin = min(worst_margin, worst_against(tally.districts, leader, rival))
  }

  if margin == 0 { return none }
  name = tally.candidates[leader]
  Lead { position: leader, name, margin, worst_margin, safe: worst_margin > 0 }
}

spec fn national_votes(tally: Tally, candidate: Int) -> Int {
  tally.districts.sum(each => votes_in(each.accepted, candidate))
}

spec fn is_ahead(tally: Tally, leader: Int) -> Bool {
  every rival in 0..tally.candidates.size {
    rival == leader or national_votes(tally, leader) > national_votes(tally, rival)
  }
}

// Among the first `count` candidates, this is the least margin that the leader has over a rival.
spec fn is_least(least: Int, leader: Int, count: Int, margin_over: fn(Int) -> Int) -> Bool {
  (every rival in 0..count { rival == leader or least <= margin_over(rival) })
    and any rival in 0..count { rival != leader and least == margin_over(rival) }
}

// The leader's margin over this rival, if all that's still open goes the rival's way. An editor
// could approve any of a district's held versions, or none of them.
fn worst_against(districts: [District], leader: Size, rival: Size) -> Int {
  claim result == districts.sum(each => floor(each, leader, rival))

  var total = 0
  for each in districts {
    registered = each.place.registered
    var worst = worst_from(each.accepted, registered, leader, rival)
    for index, held in each.held {
      invariant worst == floor_among(each.accepted, each.held[..index], registered, leader, rival)

      worst = min(worst, worst_from(held, registered, leader, rival))
    }

    total += worst
  }

  total
}

fn worst_from(version: Version, registered: People, leader: Size, rival: Size) -> Int {
  claim result == floor_from(version, registered, leader, rival)

  version.votes[leader] - version.votes[rival] - version.uncounted(registered)
}

// A leader who is called safe finishes ahead of every rival, however each district's count ends.
pub proof fn safe_leader_wins(tally: Tally, endings: [Version], rival: Size) {
  require tally.candidates.size >= 2, rival < tally.candidates.size
  require endings.size == tally.districts.size
  require every at, ending in endings { could_end_as(tally.districts[at], ending) }
  claim if find(tally) is some(lead) and lead.safe and rival != lead.position {
    endings.sum(ending => votes_in(ending, lead.position))
      > endings.sum(ending => votes_in(ending, rival))
  }

  if find(tally) is some(lead) {
    floors_add_up(tally.districts, endings, lead.position, rival)
  }
}

// The count could end this way in the district: by growing from its accepted version or from a held
// one, with no more voters than are registered.
pub spec fn could_end_as(district: District, ending: Version) -> Bool {
  is_possible(ending, district.accepted.votes.size, district.place.registered)
    and (grows_into(district.accepted, ending)
      or any held in district.held { grows_into(held, ending) })
}

pub spec fn votes_in(version: Version, candidate: Int) -> Int {
  version.votes.get(candidate) else 0
}

// The lowest that the leader's margin over the rival can end in this district.
spec fn floor(district: District, leader: Int, rival: Int) -> Int {
  floor_among(district.accepted, district.held, district.place.registered, leader, rival)
}

spec fn floor_among(
  accepted: Version,
  held: [Version],
  registered: Int,
  leader: Int,
  rival: Int,
) -> Int {
  claim result <= floor_from(accepted, registered, leader, rival)
  claim every version in held { result <= floor_from(version, registered, leader, rival) }

  last = held.last() else return floor_from(accepted, registered, leader, rival)
  min(
    floor_among(accepted, held[..held.size - 1], registered, leader, rival),
    floor_from(last, registered, leader, rival),
  )
}

spec fn floor_from(version: Version, registered: Int, leader: Int, rival: Int) -> Int {
  counted = version.votes.sum() + version.blank + version.null + version.absent
  votes_in(version, leader) - votes_in(version, rival) - (registered - counted)
}

proof fn floors_add_up(districts: [District], endings: [Version], leader: Int, rival: Int) {
  require endings.size == districts.size
  require every at, ending in endings { could_end_as(districts[at], ending) }
  claim endings.sum(ending => votes_in(ending, leader))
      - endings.sum(ending => votes_in(ending, rival))
    >= districts.sum(each => floor(each, leader, rival))

  if districts.size > 0 {
    last = districts.size - 1
    floors_add_up(districts[..last], endings[..last], leader, rival)
    floor_holds(districts[last], endings[last], leader, rival)
  }
}

// The leader keeps their votes, and the rival gains at most the voters who were uncounted.
proof fn floor_holds(district: District, ending: Version, leader: Int, rival: Int) {
  require could_end_as(district, ending)
  claim votes_in(ending, leader) - votes_in(ending, rival) >= floor(district, leader, rival)
}
