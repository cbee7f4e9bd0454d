// Who is ahead in the nation, a state or a city, and whether anything that's still to come could
// change that.
import json { Json }
import ./district { District }
import ./margins {
  Ending, Outlook, add_votes, is_ending, no_ending_is_worse, total_floor, total_votes,
}
import ./tally { Tally }

pub data Lead {
  position: Size,  // among the candidates
  name: Text,
  margin: Int,        // over the runner-up
  worst_margin: Int,  // over any rival, if all that's held, uncounted or disputed goes their way
  safe: Bool,
}

pub Lead is Json

// The lead over these districts. Returns none while first place is tied, as it is before the first
// votes.
pub fn find(outlook: Outlook, districts: [District]) -> Lead? {
  require outlook.tally.candidates.size >= 2
  claim is_lead(result, outlook.tally, districts)

  tally = outlook.tally
  count = tally.candidates.size
  votes = add_votes(districts, count)
  leader = votes.find_max_by(total => total) else panic("there are candidates")
  var margin = Int.max_value(), worst_margin = Int.max_value()
  for rival in 0..count {
    invariant if rival == 0 or (rival == 1 and leader == 0) {
      margin == Int.max_value() and worst_margin == Int.max_value()
    } else {
      is_least(
        margin,
        leader,
        rival,
        other => total_votes(districts, leader) - total_votes(districts, other),
      )
        and is_least(
          worst_margin,
          leader,
          rival,
          other => total_floor(tally, districts, :over_rival(leader, other)),
        )
    }

    if rival == leader { continue }
    margin = min(margin, votes[leader] - votes[rival])
    worst_margin = min(worst_margin, outlook.worst_margin(districts, :over_rival(leader, rival)))
  }

  if margin == 0 { return none }
  name = tally.candidates[leader]
  Lead { position: leader, name, margin, worst_margin, safe: worst_margin > 0 }
}

// There's a lead exactly when one candidate has more votes in these districts than each of the
// others.
pub spec fn is_lead(found: Lead?, tally: Tally, districts: [District]) -> Bool {
  opaque
  count = tally.candidates.size
  lead = found else return every candidate in 0..count { not is_ahead(districts, count, candidate) }
  leader = lead.position
  leader < count
    and lead.name == tally.candidates[leader]
    and is_ahead(districts, count, leader)
    and is_least(
      lead.margin,
      leader,
      count,
      rival => total_votes(districts, leader) - total_votes(districts, rival),
    )
    and is_least(
      lead.worst_margin,
      leader,
      count,
      rival => total_floor(tally, districts, :over_rival(leader, rival)),
    )
    and lead.safe == every rival in 0..count {
      rival == leader or total_floor(tally, districts, :over_rival(leader, rival)) > 0
    }
}

spec fn is_ahead(districts: [District], count: Int, leader: Int) -> Bool {
  every rival in 0..count {
    rival == leader or total_votes(districts, leader) > total_votes(districts, rival)
  }
}

// Among the first `count` candidates, this is the least margin that the leader has over a rival.
spec fn is_least(least: Int, leader: Int, count: Int, margin_over: fn(Int) -> Int) -> Bool {
  (every rival in 0..count { rival == leader or least <= margin_over(rival) })
    and any rival in 0..count { rival != leader and least == margin_over(rival) }
}

// A leader who is called safe finishes ahead of every rival, however the count ends in each of the
// place's districts, and in each disputed one that the election omits.
pub proof fn safe_leader_wins(
  tally: Tally,
  districts: [District],
  lead: Lead,
  ending: Ending,
  rival: Size,
) {
  require every each in districts { tally.districts.has(each) }
  require is_lead(lead, tally, districts), rival < tally.candidates.size
  require is_ending(ending, tally, districts)
  claim if lead.safe and rival != lead.position {
    ending.votes(lead.position) > ending.votes(rival)
  }

  no_ending_is_worse(tally, districts, ending, :over_rival(lead.position, rival))
}
