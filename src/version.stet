// One version of a district's cumulative count, and the checks that a district file has to pass.
import bytes { Bytes }
import json { Json }
import ./election { People }

// The feed numbers each district's versions from 1, so 0 means that nothing has come yet.
pub type Sequence = Int where it >= 0

pub data Version {
  sequence: Sequence,
  votes: List<People>,  // in the order of the election's candidates
  blank: People,
  null: People,
  absent: People,  // registered at a polling station that has been counted, and didn't vote
}

pub fn Version.before_counting(candidate_count: Size) -> Version {
  Version { sequence: 0, votes: List.filled(candidate_count, 0), blank: 0, null: 0, absent: 0 }
}

pub fn Version.ballots(self) -> Int { @votes.sum() + @blank + @null }

// How many of the district's voters this version doesn't account for yet.
pub fn Version.uncounted(self, registered: People) -> Int { registered - @ballots() - @absent }

pub fn Version.fits(self, candidate_count: Size, registered: People) -> Bool {
  claim result == is_possible(self, candidate_count, registered)

  @votes.size == candidate_count and @uncounted(registered) >= 0
}

pub spec fn is_possible(version: Version, candidate_count: Int, registered: Int) -> Bool {
  version.votes.size == candidate_count
    and version.votes.sum() + version.blank + version.null + version.absent <= registered
}

// A district file, as the feed wrote it.
pub data Report {
  district: Text,
  sequence: Int,
  registered: People,
  votes: Map<Text, People>,  // by candidate
  blank: People,
  null: People,
  total: People,  // the candidates' votes, and the blank and null ones
  absent: People = 0,
}

pub Report is Json
pub Report is Bytes  // only in memory, though `stet accept` records every such type

// A feed may add fields of its own. A repeated name is refused, since either value could be meant.
pub fn parse_report(source: [u8]) -> Report {
  json.decode_strict<Report>(source, ignores_unknown_names: true)
}

pub type Refusal =
  | sequence_below_one
  | wrong_registered(reported: Int, expected: Int)
  | unknown_candidate(Text)
  | missing_candidate(Text)
  | wrong_total(reported: Int, sum: Int)
  | too_many_voters(registered: Int)

pub Refusal is Shown {
  fn text(self) -> LogLine {
    match self {
      :sequence_below_one => "sequence numbers begin at 1"
      :wrong_registered(reported, expected) =>
        "it has {reported} registered voters, but the election has {expected}"
      :unknown_candidate(name) => "{name} isn't a candidate"
      :missing_candidate(name) => "it has no count for {name}"
      :wrong_total(reported, sum) => "its total is {reported}, but its votes add up to {sum}"
      :too_many_voters(registered) => "it has more voters than the {registered} who are registered"
    }
  }
}

// All that's asked of a district file.
pub spec fn Report.is_valid(self, candidates: [Text], registered: Int) -> Bool {
  @sequence >= 1
    and @registered == registered
    and (every name, _ in @votes { candidates.has(name) })
    and (every name in candidates { @votes.has(name) })
    and candidates.sum(name => @votes.get(name) else 0) + @blank + @null == @total
    and @total + @absent <= registered
}

// Returns the report's version, if its numbers agree with each other and with the election.
pub fn Report.check(self, candidates: [Text], registered: People) -> Version {
  claim succeeds == @is_valid(candidates, registered)
  claim if succeeds {
    is_possible(result, candidates.size, registered)
      and @registered == registered
      and result.votes.sum() + @blank + @null == @total
  }

  // The version has the file's own numbers.
  claim if succeeds {
    result.sequence == @sequence
      and (result.blank, result.null, result.absent) == (@blank, @null, @absent)
      and every at, name in candidates { @votes.get(name) == result.votes[at] }
  }

  if @sequence < 1 { fail Refusal.sequence_below_one }
  if @registered != registered { fail Refusal.wrong_registered(@registered, registered) }
  for name, _ in @votes {
    invariant every done, _ in @votes { _rest.has(done) or candidates.has(done) }

    if not candidates.has(name) { fail Refusal.unknown_candidate(name) }
  }

  var votes = List<People>()
  for at, name in candidates {
    invariant votes.size == at
      and every done in 0..at { @votes.get(candidates[done]) == votes[done] }

    votes.push(@votes.get(name) else fail Refusal.missing_candidate(name))
  }

  version = Version { sequence: @sequence, votes, blank: @blank, null: @null, absent: @absent }
  if version.ballots() != @total { fail Refusal.wrong_total(@total, version.ballots()) }
  if not version.fits(candidates.size, registered) { fail Refusal.too_many_voters(registered) }
  version
}
