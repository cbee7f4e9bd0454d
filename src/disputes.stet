// A dispute is a refused file that gave its district more registered voters than the election does,
// and would have passed otherwise. Either figure could be the wrong one. It outlasts a mend, which
// says nothing of that file's votes. It ends in three ways: by an acceptance, a hold or a
// rejection.
import json { Json }
import ./district { District }
import ./election { People, Place }

pub type Disputes {
  // By district and then sequence number, the highest figure that a file has given. A district
  // keeps its entry when its disputes have ended, in saved ledgers too, so an entry alone means
  // nothing.
  open: Map<Text, Map<Int, People>> = Map(),
  // Remembered so that a file that's still in the inbox isn't disputed again.
  rejected: Map<Text, List<Int>> = Map(),
}

pub Disputes is Json

pub fn Disputes.new() -> Disputes { Disputes {} }

// A disputed figure was once above the election's, so 0 can mean that there's no such dispute.
pub spec fn Disputes.figure(self, id: Str, sequence: Int) -> Int {
  figures = @open.get(id) else return 0
  figures.get(sequence) else 0
}

pub spec fn Disputes.is_rejected(self, id: Str, sequence: Int) -> Bool {
  @rejected.get(id) is some(numbers) and numbers.has(sequence)
}

pub spec fn has_same_rejections(was: Disputes, now: Disputes) -> Bool {
  identical(now.rejected, was.rejected)
}

// Returns 0 if the district has no dispute.
pub fn Disputes.highest(self, id: Str) -> People {
  claim every sequence: Int { @figure(id, sequence) <= result }
  claim result == 0 or any sequence: Int { @figure(id, sequence) == result }

  figures = @open.get(id) else return 0
  figures.values().max() else 0
}

// The districts that have a dispute.
pub fn Disputes.districts(self) -> List<Text> {
  claim every id in result { @highest(id) > 0 and result.count(each => each == id) == 1 }
  claim every id: Text { @highest(id) == 0 or result.has(id) }

  @open.keys().filter(id => @highest(id) > 0)
}

pub fn Disputes.count_in(self, id: Str) -> Size { @open.get(id)?.size else 0 }

// The number and figure of each of the district's disputes, in order of number.
pub fn Disputes.list_in(self, id: Str) -> List<(Int, People)> {
  figures = @open.get(id) else return []
  figures.map((sequence, figure) => (sequence, figure)).sorted()
}

// The number's figure rises to this one, unless it has been rejected. Nothing else changes.
pub spec fn is_raised(was: Disputes, id: Str, sequence: Int, figure: Int, now: Disputes) -> Bool {
  has_same_rejections(was, now) and every district: Text, number: Int {
    now.figure(district, number)
      == if district == id and number == sequence and not was.is_rejected(id, sequence) {
        max(figure, was.figure(id, sequence))
      } else {
        was.figure(district, number)
      }
  }
}

pub fn Disputes.raise(edit self, id: Str, sequence: Int, figure: People) {
  claim is_raised(old self, id, sequence, figure, self)

  if @rejected.get(id) is some(numbers) and numbers.has(sequence) { return }
  edit highest = @open.get_or_insert(id, Map()).get_or_insert(sequence, 0)
  highest = max(highest, figure)
}

// The district's disputes end if they're no newer than its accepted version. Nothing else changes.
pub spec fn is_ended_by_acceptance(was: Disputes, district: District, now: Disputes) -> Bool {
  has_same_rejections(was, now) and every id: Text, number: Int {
    now.figure(id, number)
      == if id == district.place.id and has_accepted_through(district, number) {
        0
      } else {
        was.figure(id, number)
      }
  }
}

// The district has accepted a version with this number or a higher one.
pub spec fn has_accepted_through(district: District, sequence: Int) -> Bool {
  sequence <= district.accepted.sequence
}

pub spec fn has_only_newer_disputes(district: District, disputes: Disputes) -> Bool {
  every number: Int {
    disputes.figure(district.place.id, number) == 0 or not has_accepted_through(district, number)
  }
}

// The district may have just accepted a version, which answers the disputes up to its number.
pub fn Disputes.end_by_acceptance(edit self, district: District) {
  claim is_ended_by_acceptance(old self, district, self)

  edit figures = @open.get(district.place.id) else return
  figures.retain((sequence, _) => sequence > district.accepted.sequence)
}

// That dispute ends if the place has at least its figure of voters. Nothing else changes.
pub spec fn is_ended_by_hold(was: Disputes, place: Place, sequence: Int, now: Disputes) -> Bool {
  has_same_rejections(was, now) and every id: Text, number: Int {
    now.figure(id, number)
      == if id == place.id and number == sequence and was.figure(id, number) <= place.registered {
        0
      } else {
        was.figure(id, number)
      }
  }
}

// A version with this number has just been held, and can count against a lead in a dispute's stead.
pub fn Disputes.end_by_hold(edit self, place: Place, sequence: Int) {
  claim is_ended_by_hold(old self, place, sequence, self)

  edit figures = @open.get(place.id) else return
  figures.retain((number, figure) => number != sequence or figure > place.registered)
}

// That dispute ends for good, if there is one. Nothing else changes.
pub spec fn is_ended_by_rejection(was: Disputes, id: Str, sequence: Int, now: Disputes) -> Bool {
  every district: Text, number: Int {
    if district == id and number == sequence and was.figure(id, sequence) > 0 {
      now.figure(district, number) == 0 and now.is_rejected(district, number)
    } else {
      now.figure(district, number) == was.figure(district, number)
        and now.is_rejected(district, number) == was.is_rejected(district, number)
    }
  }
}

// An editor has rejected this number. Returns false if it has no dispute.
pub fn Disputes.end_by_rejection(edit self, id: Str, sequence: Int) -> Bool {
  claim is_ended_by_rejection(old self, id, sequence, self)
  claim result == ((old self).figure(id, sequence) > 0)

  edit figures = @open.get(id) else return false
  figure = figures.swap_remove(sequence) else 0
  if figure > 0 { @rejected.get_or_insert(id, []).push(sequence) }
  figure > 0
}
