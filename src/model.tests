// Plays generated election nights through the tally and through a slow model of the spec. The
// electorate is tiny, so the model can judge a lead by trying every way that the count could end.
import json
import ./election { Election, Place }
import ./ledger { Ledger }
import ./results
import ./tally { Tally }
import ./version { Report }

const registered = 4
const ids: List<Text> = ["north", "south"]

type Which = Int where 0 <= it <= 1
type Number = Int where 1 <= it <= 5
type Few = Int where 0 <= it <= 3
type Rare = Int where 0 <= it <= 1

data Count { sequence: Number, ana: Few, bruno: Few, caio: Rare, absent: Rare }

fn Count.columns(self) -> List<Int> { [@ana, @bruno, @caio, @absent] }

fn Count.is_at_least(self, columns: [Int]) -> Bool {
  every at, mine in @columns() { mine >= columns[at] }
}

type Step = arrive(Which, Count) | approve(Which, Number) | reject(Which, Number) | restart

// The model forgets nothing. It keeps the first valid version of each number, and what became of
// it.
type Fate = counted | waiting | set_aside
type Model { versions: Map<Int, (Count, Fate)> = Map() }

fn Model.sequence(self) -> Int {
  @versions.filter_map((number, (_, fate)) => if fate == :counted { number } else { none }).max()
    else 0
}

fn Model.columns(self) -> List<Int> {
  if @versions.get(@sequence()) is some((count, _)) { count.columns() } else { [0, 0, 0, 0] }
}

fn Model.held(self) -> List<Int> {
  @versions.keys()
    .filter(number => number > @sequence() and @versions[number].1 == :waiting)
    .sorted()
}

fn Model.arrive(edit self, count: Count) {
  if count.columns().sum() > registered or count.sequence <= @sequence() { return }
  if @versions.has(count.sequence) { return }
  fate: Fate = if count.is_at_least(@columns()) { :counted } else { :waiting }
  @versions[count.sequence] = (count, fate)
}

fn Model.approve(edit self, number: Int) {
  if number <= @sequence() or not @versions.has(number) { return }
  @versions[number].1 = :counted
  for later in @held() {
    if @versions[later].0.is_at_least(@columns()) { @versions[later].1 = :counted }
  }
}

fn Model.reject(edit self, number: Int) {
  if @held().has(number) { @versions[number].1 = :set_aside }
}

// Every set of votes that the district could finish with.
fn Model.endings(self) -> List<List<Int>> {
  var found = List<List<Int>>()
  for start in [@columns()] + @held().map(number => @versions[number].0.columns()) {
    left = registered - start.sum()
    for ana in 0..=left {
      for bruno in 0..=left - ana {
        for caio in 0..=left - ana - bruno {
          found.push([start[0] + ana, start[1] + bruno, start[2] + caio])
        }
      }
    }
  }

  found
}

fn both(north: [Int], south: [Int]) -> List<Int> { List.filled_by(3, at => north[at] + south[at]) }

fn sole_winner(votes: [Int]) -> Int? {
  votes.find_where(mine => votes.count(other => other >= mine) == 1)
}

fn tiny_election() -> Election {
  Election {
    candidates: ["Ana", "Bruno", "Caio"],
    districts: ids.map(id => Place { id, state: "PE", city: id, registered }),
  }
}

fn Count.report(self, district: Str) -> Report {
  Report {
    district,
    sequence: @sequence,
    registered,
    votes: Map.of_pairs([("Ana", @ana), ("Bruno", @bruno), ("Caio", @caio)]),
    blank: 0,
    null: 0,
    total: @ana + @bruno + @caio,
    absent: @absent,
  }
}

fn compare(published: results.Results, north: Model, south: Model) {
  for at, model in [north, south] {
    row = published.districts[at]
    expect row.sequence == model.sequence() and row.held == model.held()
    expect published.cities[at].totals.votes == model.columns()[..3]
  }

  votes = both(north.columns(), south.columns())
  expect published.national.votes == votes and published.states[0].totals.votes == votes
  expect (published.lead is none) == (sole_winner(votes) is none)
  lead = published.lead else return
  expect sole_winner(votes) == Int(lead.position)
  expect lead.margin == votes.sorted()[2] - votes.sorted()[1]

  south_endings = south.endings()
  expect lead.safe == north.endings().all(first => {
    south_endings.all(second => sole_winner(both(first, second)) == Int(lead.position))
  })
}

test "the published results match the model after every step" (steps: List<Step>) {
  var count = Tally.new(tiny_election()), models = [Model {}, Model {}]
  for step in steps {
    match step {
      :arrive(at, version) => {
        _ = count.receive(version.report(ids[at])) catch _ {}  // The model has to refuse it too.
        models[at].arrive(version)
      }
      :approve(at, number) => {
        _ = count.decide(:approve, ids[at], number)
        models[at].approve(number)
      }
      :reject(at, number) => {
        _ = count.decide(:reject, ids[at], number)
        models[at].reject(number)
      }
      :restart => {
        saved = json.encode(count.ledger())
        count = Tally.restore(tiny_election(), json.decode_saved<Ledger>(saved))
      }
    }

    compare(results.of(count), models[0], models[1])
  }
}
