// Whether the election has been won, or has to go to a second round, however the count ends.
import json { Json }
import ./margins {
  Ending, Outlook, add_votes, count_could_stop, is_ending, no_ending_is_worse, total_floor,
  total_votes,
}
import ./tally { Tally }

pub type Outcome = elected | second_round | open

pub data Call {
  outcome: Outcome,
  winner: Text?,
  top_two: List<Text>,  // in the order of the candidates
}

pub Call is Json { writes_null = true }

pub fn make(outlook: Outlook) -> Call {
  claim is_call(result, outlook.tally)

  tally = outlook.tally
  count = tally.candidates.size
  districts = tally.districts
  top_two = find_top_two(outlook)
  for candidate, name in tally.candidates {
    if outlook.worst_margin(districts, :over_the_rest(candidate)) > 0 {
      // They have more than half now, so a second round can't be certain too.
      proof count_could_stop(tally, :over_the_rest(candidate))
      proof count_could_stop(tally, :the_rest_over(candidate))
      return Call { outcome: :elected, winner: name, top_two }
    }
  }

  is_runoff = count >= 3 and every candidate in 0..count {
    outlook.worst_margin(districts, :the_rest_over(candidate)) >= 0
  }

  Call { outcome: if is_runoff { :second_round } else { :open }, winner: none, top_two }
}

fn find_top_two(outlook: Outlook) -> List<Text> {
  claim result == names_of_top_two(outlook.tally, outlook.tally.candidates.size)

  tally = outlook.tally
  votes = add_votes(tally.districts, tally.candidates.size)
  var names = List<Text>()
  for candidate, name in tally.candidates {
    if is_sure_of_top_two(outlook, votes, candidate) { names.push(name) }
  }

  names
}

fn is_sure_of_top_two(outlook: Outlook, votes: [Int], candidate: Size) -> Bool {
  require candidate < votes.size
  proved require votes.size == outlook.tally.candidates.size
    and every at, total in votes { total == total_votes(outlook.tally.districts, at) }
  claim result == is_top_two(outlook.tally, candidate)

  tally = outlook.tally
  prove every rival in 0..votes.size {
    rival == candidate or votes[candidate] > votes[rival] or could_catch(tally, rival, candidate)
  } by {
    count_could_stop(tally, :over_rival(candidate, rival))
  }

  // The count could stop here, so at most two candidates are worth trying against each rival.
  margins = List.filled_by(votes.size, rival => votes[candidate] - votes[rival])
  if has_two_threats(candidate, margins) { return false }

  worst_margins = List.filled_by(
    votes.size,
    rival => outlook.worst_margin(tally.districts, :over_rival(candidate, rival)),
  )

  not has_two_threats(candidate, worst_margins)
}

fn has_two_threats(candidate: Size, margins: [Int]) -> Bool {
  claim result == any second in 0..margins.size {
    any first in 0..second {
      first != candidate and second != candidate and margins[first] <= 0 and margins[second] <= 0
    }
  }

  var threat: Int? = none
  for rival, margin in margins {
    invariant every other in 0..rival {
      other == candidate or threat == other or margins[other] > 0
    }

    if rival == candidate or margin > 0 { continue }
    if threat is not none { return true }
    threat = rival
  }

  false
}

pub spec fn is_call(call: Call, tally: Tally) -> Bool {
  count = tally.candidates.size
  (call.outcome == :elected) == (any candidate in 0..count { is_elected(tally, candidate) })
    and (call.outcome == :second_round)
      == (count >= 3 and every candidate in 0..count { is_short_of_majority(tally, candidate) })
    and (call.winner is not none) == (call.outcome == :elected)
    and (if call.winner is some(name) {
      any candidate in 0..count {
        tally.candidates[candidate] == name and is_elected(tally, candidate)
      }
    })
    and call.top_two == names_of_top_two(tally, count)
}

spec fn is_elected(tally: Tally, candidate: Int) -> Bool {
  total_floor(tally, tally.districts, :over_the_rest(candidate)) > 0
}

spec fn is_short_of_majority(tally: Tally, candidate: Int) -> Bool {
  total_floor(tally, tally.districts, :the_rest_over(candidate)) >= 0
}

// Those of the first `count` candidates who are sure to beat all their rivals but at most one.
spec fn names_of_top_two(tally: Tally, count: Int) -> [Text] {
  claim every name in result {
    any candidate in 0..tally.candidates.size {
      tally.candidates[candidate] == name and is_top_two(tally, candidate)
    }
  }

  if count <= 0 or count > tally.candidates.size { return [] }
  last = count - 1
  names_of_top_two(tally, last)
    + if is_top_two(tally, last) { [tally.candidates[last]] } else { [] }
}

spec fn is_top_two(tally: Tally, candidate: Int) -> Bool {
  every second in 0..tally.candidates.size {
    every first in 0..second {
      not could_catch(tally, first, candidate) or not could_catch(tally, second, candidate)
    }
  }
}

spec fn could_catch(tally: Tally, rival: Int, candidate: Int) -> Bool {
  rival != candidate and total_floor(tally, tally.districts, :over_rival(candidate, rival)) <= 0
}

// Whatever is called is true in every ending.
pub proof fn call_holds(tally: Tally, call: Call, ending: Ending) {
  require is_call(call, tally), is_ending(ending, tally, tally.districts)

  spec count = tally.candidates.size
  claim if call.outcome == :elected {
    any at in 0..count {
      call.winner == tally.candidates[at] and 2 * ending.votes(at) > ending.valid_votes()
    }
  }

  claim if call.outcome == :second_round {
    every at in 0..count { 2 * ending.votes(at) <= ending.valid_votes() }
  }

  claim every name in call.top_two {
    any at in 0..count {
      tally.candidates[at] == name and is_first_or_second(ending, count, at)
    }
  }

  prove every at in 0..count {
    if is_elected(tally, at) { 2 * ending.votes(at) > ending.valid_votes() }
  } by {
    no_ending_is_worse(tally, tally.districts, ending, :over_the_rest(at))
  }

  prove every at in 0..count {
    if is_short_of_majority(tally, at) { 2 * ending.votes(at) <= ending.valid_votes() }
  } by {
    no_ending_is_worse(tally, tally.districts, ending, :the_rest_over(at))
  }

  prove every at in 0..count {
    if is_top_two(tally, at) { is_first_or_second(ending, count, at) }
  } by {
    top_two_holds(tally, ending, at)
  }
}

// No two rivals finish level with the candidate or ahead.
spec fn is_first_or_second(ending: Ending, count: Int, candidate: Int) -> Bool {
  every second in 0..count {
    every first in 0..second {
      first == candidate
        or second == candidate
        or ending.votes(candidate) > min(ending.votes(first), ending.votes(second))
    }
  }
}

proof fn top_two_holds(tally: Tally, ending: Ending, candidate: Size) {
  require is_ending(ending, tally, tally.districts)
  claim if is_top_two(tally, candidate) {
    is_first_or_second(ending, tally.candidates.size, candidate)
  }

  prove every rival in 0..tally.candidates.size {
    rival == candidate
      or could_catch(tally, rival, candidate)
      or ending.votes(candidate) > ending.votes(rival)
  } by {
    no_ending_is_worse(tally, tally.districts, ending, :over_rival(candidate, rival))
  }
}
