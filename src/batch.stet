// Hands a batch of reports to the tally, in the order that the feed numbered them.
import ./district { Outcome }
import ./district_file { Arrival }
import ./tally { Tally, lowers_nothing, moves_on }
import ./version { Report }

pub type Verdict = taken(Outcome) | refused(LogLine)

// Sorts the arrivals, and returns a verdict for each, in their new order.
pub fn judge(edit count: Tally, edit arrivals: List<Arrival>) -> List<Verdict> {
  claim count.candidates == (old count).candidates
  claim moves_on((old count).districts, count.districts)

  // No approval is made here, so the feed has to lower nothing over the whole batch.
  claim lowers_nothing((old count).districts, count.districts)

  // In the feed's own order, a count that goes down is compared with the one that it revises.
  arrivals.sort_by(arrival => arrival.sequence)
  var verdicts = List<Verdict>()
  for arrival in arrivals { verdicts.push(verdict_on(edit count, arrival.report())) }

  verdicts
}

fn verdict_on(edit count: Tally, report: Report) -> Verdict {
  :taken(count.receive(report) catch e { return :refused("{e}") })
}

// The highest number of each district, among some arrivals.
pub type Newest { numbers: Map<Text, Int> = Map() }

pub fn Newest.new() -> Newest { Newest {} }

pub fn Newest.add(edit self, arrival: Arrival) {
  edit highest = @numbers.get_or_insert(arrival.district, arrival.sequence)
  highest = max(highest, arrival.sequence)
}

pub fn Newest.comes_after(self, district: Str, sequence: Int) -> Bool {
  @numbers.get(district) is some(highest) and highest > sequence
}
