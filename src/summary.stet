// One place's count, in a few lines for an editor. It's read off the results, so the two agree.
// Only the number of disputes comes from the tally, since the results don't list them.
import ./call { Call }
import ./election { Place }
import ./lead { Lead }
import ./margins { omitted }
import ./results { Results, Totals }
import ./tally { Tally }

pub type Area = nation | state(Text) | city(state: Text, city: Text)

fn Area.has(self, place: Place) -> Bool {
  match self {
    :nation => true
    :state(state) => place.state == state
    :city(state, city) => place.state == state and place.city == city
  }
}

pub type UnknownArea = state(Text) | city(state: Text, city: Text)

pub UnknownArea is Shown {
  fn text(self) -> LogLine {
    match self {
      :state(state) => "the election has no state {state}"
      :city(state, city) => "the election has no city {city} in {state}"
    }
  }
}

pub data Summary {
  candidates: List<Text>,
  totals: Totals,
  lead: Lead?,
  held: Int,
  disputed: Int,
  call: Call?,  // for the nation alone
}

pub fn of(tally: Tally, area: Area) -> Summary {
  claim succeeds == (area is :nation or any each in tally.districts { area.has(each.place) })
  claim if succeeds { agrees(result, area, results.of(tally)) }

  published = results.of(tally)
  (totals, lead) = find_row(published, area)

  // A disputed district that the election omits could be anywhere.
  var held = 0, disputed = omitted(tally).sum(id => Int(tally.disputes.count_in(id)))
  for at, row in published.districts {
    if not area.has(tally.districts[at].place) { continue }
    held += row.held.size
    disputed += tally.disputes.count_in(row.id)
  }

  Summary {
    candidates: published.candidates,
    totals,
    lead,
    held,
    disputed,
    call: if area is :nation { published.call } else { none },
  }
}

spec fn agrees(summary: Summary, area: Area, published: Results) -> Bool {
  summary.candidates == published.candidates and match area {
    :nation => summary.totals == published.national
      and summary.lead == published.lead
      and summary.call == published.call
    :state(state) => summary.call is none and any row in published.states {
      row.state == state and row.totals == summary.totals and row.lead == summary.lead
    }
    :city(state, city) => summary.call is none and any row in published.cities {
      row.state == state
        and row.city == city
        and row.totals == summary.totals
        and row.lead == summary.lead
    }
  }
}

fn find_row(published: Results, area: Area) -> (Totals, Lead?) {
  match area {
    :nation => (published.national, published.lead)
    :state(state) => {
      row = published.states.first_where(each => each.state == state)
        else fail UnknownArea.state(state)
      (row.totals, row.lead)
    }
    :city(state, city) => {
      if not published.states.any(each => each.state == state) { fail UnknownArea.state(state) }
      row = published.cities.first_where(each => each.state == state and each.city == city)
        else fail UnknownArea.city(state, city)
      (row.totals, row.lead)
    }
  }
}

pub fn Summary.describe(self) -> Text {
  var text = "Counted: {percent(counted_share(@totals))} of {@totals.registered} voters\n"
  votes = @totals.votes
  valid_votes = votes.sum()
  for at in List.filled_by(votes.size, at => at).sorted_by(at => -votes[at]) {
    text.add("{@candidates[at]}: {votes[at]} ({percent(vote_share(votes[at], valid_votes))})\n")
  }

  text.add("Lead: {describe_lead(@lead)}\n")
  text.add("Waiting: {@held} held, {@disputed} disputed\n")
  if @call is some(call) {
    top_two = if call.top_two.is_empty() { "nobody yet" } else { call.top_two.join(", ") }
    text.add("Call: {describe_outcome(call)}\nTop two: {top_two}\n")
  }

  text
}

fn describe_lead(found: Lead?) -> Text {
  lead = found else return "tied"
  "{lead.name} by {lead.margin}, {if lead.safe { "safe" } else { "not safe" }}"
}

fn describe_outcome(call: Call) -> Text {
  match call.outcome {
    :elected => "{call.winner else panic("someone is elected")} is elected"
    :second_round => "second round"
    :open => "open"
  }
}

// Shares are in hundredths of a percent.
const whole = 10_000

fn counted_share(totals: Totals) -> Int {
  require 0 <= totals.uncounted <= totals.registered
  claim (result == 10_000) == (totals.uncounted == 0)
  claim if totals.registered > 0 {
    result * totals.registered
      <= 10_000 * (totals.registered - totals.uncounted)
      < (result + 1) * totals.registered
  }

  if totals.registered == 0 { return whole }
  whole.mul_div(totals.registered - totals.uncounted, totals.registered, :floor) else never
}

fn vote_share(votes: Int, valid_votes: Int) -> Int {
  require 0 <= votes <= valid_votes
  claim if valid_votes == 0 {
    result == 0
  } else {
    (2 * result - 1) * valid_votes <= 2 * 10_000 * votes < (2 * result + 1) * valid_votes
  }

  if valid_votes == 0 { return 0 }
  whole.mul_div(votes, valid_votes, :half_up) else never
}

fn percent(share: Int) -> Text { "{share / 100}.{(share % 100).zero_pad(2)}%" }
