// Plays generated election nights through the tally and through a slow model of the spec. The
// electorate is tiny, so the model can judge a lead by trying every way that the count could end.
import json
import ./call { Call }
import ./election { Election, Name, Place }
import ./lead { Lead }
import ./ledger { Ledger }
import ./results
import ./tally { Decision, Tally }
import ./version { Report }

const usual_voters = 4
const ids: List<Text> = ["north", "south"]
const names: List<Name> = ["Ana", "Bruno", "Caio"]

type Which = Int where 0 <= it <= 1
type Number = Int where 1 <= it <= 5
type Few = Int where 0 <= it <= 3
type Rare = Int where 0 <= it <= 1
type Voters = Int where 0 <= it <= 5

data Count { sequence: Number, ana: Few, bruno: Few, caio: Rare, absent: Rare }

fn Count.columns(self) -> List<Int> { [@ana, @bruno, @caio, @absent] }

fn Count.is_at_least(self, columns: [Int]) -> Bool {
  every at, mine in @columns() { mine >= columns[at] }
}

type Step = arrive(Which, Count) | approve(Which, Number) | reject(Which, Number) | restart

// The model keeps the first valid version of each number, and what became of it. It forgets only a
// rejected one that a mend leaves no room for.
type Fate = counted | waiting | set_aside

type Model {
  registered: Voters = usual_voters,  // 0 if the election omits the district
  versions: Map<Int, (Count, Fate)> = Map(),
  disputed: List<(Int, Int)> = [],  // each disputed file's number and figure
  rejected_disputes: List<Int> = [],
  state: Name = "PE",
  embargoed_at: Int? = none,  // the number that was counted when its embargo began
}

fn Model.sequence(self) -> Int {
  @versions.filter_map((number, (_, fate)) => if fate == :counted { number } else { none }).max()
    else 0
}

fn Model.columns_of(self, number: Int) -> List<Int> {
  if @versions.get(number) is some((count, _)) { count.columns() } else { [0, 0, 0, 0] }
}

fn Model.columns(self) -> List<Int> { @columns_of(@sequence()) }

fn Model.shown_sequence(self) -> Int { @embargoed_at else @sequence() }
fn Model.shown_votes(self) -> List<Int> { @columns_of(@shown_sequence())[..3] }

fn Model.shown_held(self) -> List<Int> {
  if @embargoed_at is none { @held() } else { [] }
}

fn Model.held(self) -> List<Int> {
  @versions.keys()
    .filter(number => number > @sequence() and @versions[number].1 == :waiting)
    .sorted()
}

fn Model.disputes(self) -> List<(Int, Int)> {
  @disputed.filter(((number, _)) => number > @sequence() and not @rejected_disputes.has(number))
}

fn Model.arrive(edit self, count: Count, figure: Voters) {
  if count.columns().sum() > figure or count.sequence <= @sequence() { return }
  if figure > @registered { @disputed.push((count.sequence, figure)) }
  if figure != @registered or @registered == 0 or @versions.has(count.sequence) { return }
  fate: Fate = if count.is_at_least(@columns()) { :counted } else { :waiting }
  @versions[count.sequence] = (count, fate)

  figures = @disputed.filter(((number, _)) => number == count.sequence).map(((_, given)) => given)
  if fate == :waiting and figures.all(given => given <= @registered) {
    @disputed.retain(((number, _)) => number != count.sequence)
  }
}

fn Model.approve(edit self, number: Int) {
  if number <= @sequence() or not @versions.has(number) { return }
  @versions[number].1 = :counted
  for later in @held() {
    if @versions[later].0.is_at_least(@columns()) { @versions[later].1 = :counted }
  }
}

fn Model.reject(edit self, number: Int) {
  if @held().has(number) { @versions[number].1 = :set_aside }
  if @disputes().any(((disputed, _)) => disputed == number) { @rejected_disputes.push(number) }
}

// Whether the election could give the district this many voters, and lose no version that matters.
fn Model.has_room(self, voters: Voters) -> Bool {
  @versions.all((number, (count, fate)) => {
    is_kept = (number >= @sequence() and fate != :set_aside) or number == @embargoed_at
    not is_kept or (voters > 0 and count.columns().sum() <= voters)
  })
}

fn Model.mend(edit self, voters: Voters) {
  @registered = voters
  @versions.retain((_, (count, fate)) => fate != :set_aside or count.columns().sum() <= voters)
}

// Every set of votes that the district could finish with.
fn Model.endings(self) -> List<List<Int>> {
  counts = [@columns()] + @held().map(number => @versions[number].0.columns())
  var starts = counts.map(start => (start, @registered - start.sum()))

  // In a dispute, nothing is known but that one of the two figures is right.
  for (_, figure) in @disputes() {
    for voters in [figure, @registered] { starts.push(([0, 0, 0, 0], voters)) }
  }

  // An embargoed district's voters are all uncounted.
  if @embargoed_at is not none { starts.push(([0, 0, 0, 0], @registered)) }

  var found = Set<List<Int>>()
  for (start, left) in starts {
    for ana in 0..=left {
      for bruno in 0..=left - ana {
        for caio in 0..=left - ana - bruno {
          found.add([start[0] + ana, start[1] + bruno, start[2] + caio])
        }
      }
    }
  }

  found.keys()
}

fn both(north: [Int], south: [Int]) -> List<Int> { List.filled_by(3, at => north[at] + south[at]) }

fn sole_winner(votes: [Int]) -> Int? {
  votes.find_where(mine => votes.count(other => other >= mine) == 1)
}

fn tiny_election(models: [Model]) -> Election {
  var districts = List<Place>(), embargoed = List<Text>()
  for at, id in ids {
    Model { registered, state, embargoed_at, .. } = models[at]
    if registered > 0 {
      districts.push(Place { id, state, city: id, registered })
      if embargoed_at is not none { embargoed.push(state) }
    }
  }

  Election { candidates: names, districts, embargoed }
}

fn Count.report(self, district: Str, registered: Voters) -> Report {
  Report {
    district,
    sequence: @sequence,
    registered,
    votes: Map.of_pairs([("Ana", @ana), ("Bruno", @bruno), ("Caio", @caio)]),
    blank: 0,
    null: 0,
    total: @ana + @bruno + @caio,
    absent: @absent,
  }
}

// Every set of votes that two districts could finish with between them.
fn joint_endings(north: Model, south: Model) -> List<List<Int>> {
  south_endings = south.endings()
  Set.of(north.endings().flat_map(first => south_endings.map(second => both(first, second)))).keys()
}

fn compare(published: results.Results, north: Model, south: Model) {
  for at, model in [north, south] {
    if model.registered == 0 { continue }
    row = published.districts[at]
    expect row.sequence == model.shown_sequence() and row.held == model.shown_held()
    expect published.cities[at].totals.votes == model.shown_votes()
  }

  votes = both(north.shown_votes(), south.shown_votes())
  expect published.national.votes == votes
  endings = joint_endings(north, south)
  compare_call(published.call, endings)
  compare_lead(published.lead, votes, endings)
  if north.state == south.state {
    expect published.states[0].totals.votes == votes
    compare_lead(published.states[0].lead, votes, endings)
  } else {
    // Each state is just one city.
    expect published.states.map(row => (row.totals, row.lead))
      == published.cities.map(row => (row.totals, row.lead))
  }

  // If the election omits the south, it could be in the north's city.
  if south.registered == 0 {
    return compare_lead(published.cities[0].lead, votes, endings)
  }

  for at, model in [north, south] {
    compare_lead(published.cities[at].lead, model.shown_votes(), model.endings())
  }
}

fn compare_lead(published: Lead?, votes: [Int], endings: [List<Int>]) {
  expect (published is none) == (sole_winner(votes) is none)
  lead = published else return
  expect sole_winner(votes) == Int(lead.position)
  expect lead.margin == votes.sorted()[2] - votes.sorted()[1]
  expect lead.safe == endings.all(ending => sole_winner(ending) == Int(lead.position))

  rivals = [0, 1, 2].filter(rival => rival != lead.position)
  expect lead.worst_margin == rivals.map(rival => least_margin(endings, lead.position, rival)).min()
}

fn has_majority(votes: [Int], candidate: Int) -> Bool { 2 * votes[candidate] > votes.sum() }

fn compare_call(published: Call, endings: [List<Int>]) {
  everyone = [0, 1, 2]
  winner = everyone.first_where(at => endings.all(votes => has_majority(votes, at)))
  expect published.winner == winner.map(at => names[at])
  expect (published.outcome == :elected) == (winner is not none)
  expect (published.outcome == :second_round)
    == endings.all(votes => not everyone.any(at => has_majority(votes, at)))

  top_two = everyone.filter(at => {
    everyone.count(rival => endings.all(votes => votes[at] > votes[rival])) >= names.size - 2
  })

  expect published.top_two == top_two.map(at => names[at])
}

fn least_margin(endings: [List<Int>], leader: Int, rival: Int) -> Int {
  endings.map(votes => votes[leader] - votes[rival]).min() else panic("the count can stop here")
}

type Night { count: Tally, models: List<Model> }

fn Night.new(south_voters: Voters, south_state: Name = "PE") -> Night {
  models: List<Model> = [Model {}, Model { registered: south_voters, state: south_state }]
  Night { count: Tally.new(tiny_election(models)), models }
}

fn Night.arrive(edit self, at: Which, version: Count, figure: Voters) {
  _ = @count.receive(version.report(ids[at], figure)) catch _ {}  // The model has to refuse it too.
  @models[at].arrive(version, figure)
}

fn Night.decide(edit self, decision: Decision, at: Which, number: Number) {
  _ = @count.decide(decision, ids[at], number) catch _ { expect @models[at].registered == 0 }
  match decision {
    :approve => @models[at].approve(number)
    :reject => @models[at].reject(number)
  }
}

fn Night.restart(edit self) {
  saved = json.encode(@count.ledger())
  @count = Tally.restore(tiny_election(@models), json.decode_saved<Ledger>(saved))
}

fn Night.play(edit self, step: Step) {
  match step {
    :arrive(at, version) => @arrive(at, version, @models[at].registered)
    :approve(at, number) => @decide(:approve, at, number)
    :reject(at, number) => @decide(:reject, at, number)
    :restart => @restart()
  }
}

fn Night.compare(self) { compare(results.of(@count), @models[0], @models[1]) }

test "the published results match the model after every step" (steps: List<Step>) {
  var night = Night.new(usual_voters)
  for step in steps {
    night.play(step)
    night.compare()
  }
}

type Twist = usual(Step) | other_figure(Which, Count, Voters) | mend_south(Voters)

fn Night.twist(edit self, twist: Twist) {
  match twist {
    :usual(step) => @play(step)
    :other_figure(at, version, figure) => @arrive(at, version, figure)
    :mend_south(voters) => if @models[1].has_room(voters) {
      @models[1].mend(voters)
      @restart()
    }
  }
}

test "they match it too when the feed and the election disagree on who is registered" (
  south_voters: Voters,
  twists: List<Twist>,
) {
  var night = Night.new(south_voters)
  for twist in twists {
    night.twist(twist)
    night.compare()
  }
}

fn Night.set_embargo(edit self, at: Which, is_embargoed: Bool) {
  edit model = @models[at]
  model.embargoed_at = if is_embargoed { model.shown_sequence() } else { none }
  @restart()
}

data Spell { embargoed: (Bool, Bool), steps: List<Step>, last: Twist }

test "they match it as embargoes come and go, and end as they would have without any" (
  spells: List<Spell>,
) {
  var night = Night.new(usual_voters, "ZZ"), plain = Night.new(usual_voters, "ZZ")
  for spell in spells {
    night.set_embargo(0, spell.embargoed.0)
    night.set_embargo(1, spell.embargoed.1)
    night.compare()
    for twist in spell.steps.map(step => Twist.usual(step)) + [spell.last] {
      // A mend that leaves no room for what's shown is refused, so neither night makes it.
      if twist is :mend_south(voters) and not night.models[1].has_room(voters) { continue }
      night.twist(twist)
      plain.twist(twist)
      night.compare()
    }
  }

  night.set_embargo(0, false)
  night.set_embargo(1, false)
  expect results.of(night.count) == results.of(plain.count)
}
