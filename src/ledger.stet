// The tally as it's saved. This, and not the inbox, is the record of the count, so a file that
// vanishes or is replaced by an older one loses nothing.
import json { Json }
import ./disputes { Disputes }
import ./version { Version }

// It has no places or electorates, so that a slip in those can be mended during the count.
pub data Ledger {
  candidates: List<Text>,
  districts: Map<Text, History>,  // by id, for those that have reported
  disputes: Disputes = Disputes.new(),
}

pub data History {
  accepted: Version,
  held: List<Version>,
  rejected: List<Version>,
  stand_in: Version? = none,  // what was shown instead, if this was saved under an embargo
}

pub fn History.shown(self) -> Version { @stand_in else @accepted }

pub Ledger is Json { is_saved = true }

// The ways in which a ledger can belong to some other election than the one that's described.
pub type Mismatch = other_candidates | district_is_gone(Text) | does_not_fit(Text)

pub Mismatch is Shown {
  fn text(self) -> LogLine {
    match self {
      :other_candidates => "the count began with other candidates, or in another order"
      :district_is_gone(id) => "district {id} has a count, but isn't in the election"
      :does_not_fit(id) => "the saved count of district {id} doesn't fit the election"
    }
  }
}
