// Whether the election has been won, or has to go to a second round, however the count ends.
import json { Json }
import ./margins { omitted_figures, omitted_voters, total_floor, total_votes, worst_margin }
import ./tally { Tally }

pub type Outcome = elected | second_round | open

pub data Call {
  outcome: Outcome,
  winner: Text?,
  top_two: List<Text>,  // in the order of the candidates
}

pub Call is Json { writes_null = true }

pub fn make(tally: Tally) -> Call {
  claim is_call(result, tally)

  count = tally.candidates.size
  districts = tally.districts
  omitted_total = omitted_voters(tally)
  top_two = find_top_two(tally, omitted_total)
  for candidate, name in tally.candidates {
    if worst_margin(tally, districts, omitted_total, :over_the_rest(candidate)) > 0 {
      return Call { outcome: :elected, winner: name, top_two }
    }
  }

  is_runoff = count >= 3 and every candidate in 0..count {
    worst_margin(tally, districts, omitted_total, :the_rest_over(candidate)) >= 0
  }

  Call { outcome: if is_runoff { :second_round } else { :open }, winner: none, top_two }
}

fn find_top_two(tally: Tally, omitted_total: Int) -> List<Text> {
  proved require omitted_total == omitted_figures(tally)
  claim result == names_of_top_two(tally, tally.candidates.size)

  count = tally.candidates.size
  votes = List.filled_by(count, at => tally.districts.sum(each => Int(each.accepted.votes[at])))
  var names = List<Text>()
  for candidate, name in tally.candidates {
    invariant names == names_of_top_two(tally, candidate)

    // The count could stop here, so at most two candidates are worth trying against each rival.
    if has_two_threats(candidate, count, rival => votes[candidate] - votes[rival]) { continue }
    if has_two_threats(
      candidate,
      count,
      rival => worst_margin(tally, tally.districts, omitted_total, :over_rival(candidate, rival)),
    ) {
      continue
    }

    names.push(name)
  }

  names
}

fn has_two_threats(candidate: Size, count: Size, margin_over: fn(Size) -> Int) -> Bool {
  var has_one = false
  for rival in 0..count {
    if rival == candidate or margin_over(rival) > 0 { continue }
    if has_one { return true }
    has_one = true
  }

  false
}

pub spec fn is_call(call: Call, tally: Tally) -> Bool {
  count = tally.candidates.size
  (call.outcome == :elected) == (any candidate in 0..count { is_elected(tally, candidate) })
    and (call.outcome == :second_round)
      == (count >= 3 and every candidate in 0..count { is_short_of_majority(tally, candidate) })
    and (call.winner is not none) == (call.outcome == :elected)
    and (if call.winner is some(name) {
      any candidate in 0..count {
        tally.candidates[candidate] == name and is_elected(tally, candidate)
      }
    })
    and call.top_two == names_of_top_two(tally, count)
}

spec fn is_elected(tally: Tally, candidate: Int) -> Bool {
  total_floor(tally, tally.districts, :over_the_rest(candidate)) > 0
}

spec fn is_short_of_majority(tally: Tally, candidate: Int) -> Bool {
  total_floor(tally, tally.districts, :the_rest_over(candidate)) >= 0
}

// Those of the first `count` candidates who are sure to beat all their rivals but at most one.
spec fn names_of_top_two(tally: Tally, count: Int) -> [Text] {
  if count <= 0 or count > tally.candidates.size { return [] }
  last = count - 1
  names_of_top_two(tally, last)
    + if is_top_two(tally, last) { [tally.candidates[last]] } else { [] }
}

spec fn is_top_two(tally: Tally, candidate: Int) -> Bool {
  every second in 0..tally.candidates.size {
    every first in 0..second {
      not could_catch(tally, first, candidate) or not could_catch(tally, second, candidate)
    }
  }
}

spec fn could_catch(tally: Tally, rival: Int, candidate: Int) -> Bool {
  rival != candidate and total_floor(tally, tally.districts, :over_rival(candidate, rival)) <= 0
}
