// The ways that the count could end, and how low they could take a margin.
import ./disputes { Disputes, has_no_ended_dispute }
import ./district { District, grows_into }
import ./election { People }
import ./tally { Tally }
import ./version { Version, is_possible }

// The leader's margin over this rival, if all that's still open goes the rival's way.
pub fn worst_against(
  tally: Tally,
  districts: [District],
  omitted_total: Int,
  leader: Size,
  rival: Size,
) -> Int {
  proved require omitted_total == omitted_figures(tally)
  claim result == total_floor(tally, districts, leader, rival)

  var total = 0
  for each in districts { total += worst_in(each, tally.disputes, leader, rival) }

  total - omitted_total
}

// The most voters that there could be in the disputed districts that the election omits.
pub fn omitted_voters(tally: Tally) -> Int {
  claim result == omitted_figures(tally)

  omitted(tally).sum(id => Int(tally.disputes.highest(id)))
}

pub spec fn omitted_figures(tally: Tally) -> Int {
  omitted(tally).sum(id => tally.disputes.highest(id))
}

// The districts that only their disputes tell of.
pub fn omitted(tally: Tally) -> List<Text> {
  claim every id in result {
    not tally.has_district(id) and result.count(each => each == id) == 1
  }

  claim every id: Text {
    tally.has_district(id) or tally.disputes.highest(id) == 0 or result.has(id)
  }

  tally.disputes.open.keys().filter(id => not tally.has_district(id))
}

// A district with disputes is wholly open. In any other, an editor could approve any of the
// held versions, or none of them.
fn worst_in(district: District, disputes: Disputes, leader: Size, rival: Size) -> Int {
  claim result == floor(district, disputes, leader, rival)

  disputed = disputes.highest(district.place.id)
  if disputed > 0 { return -disputed }

  registered = district.place.registered
  var worst = worst_from(district.accepted, registered, leader, rival)
  for held in district.held {
    worst = min(worst, worst_from(held, registered, leader, rival))
  }

  worst
}

fn worst_from(version: Version, registered: People, leader: Size, rival: Size) -> Int {
  claim result == floor_from(version, registered, leader, rival)

  version.votes[leader] - version.votes[rival] - version.uncounted(registered)
}

// The count could end this way in the district: by growing from its accepted version or from a held
// one, with no more voters than are registered, or in any way at all that a disputed figure allows.
pub spec fn could_end_as(district: District, disputes: Disputes, ending: Version) -> Bool {
  fits_a_dispute(district.place.id, disputes, ending)
    or (is_possible(ending, district.accepted.votes.size, district.place.registered)
      and (grows_into(district.accepted, ending)
        or any held in district.held { grows_into(held, ending) }))
}

pub spec fn fits_a_dispute(id: Str, disputes: Disputes, ending: Version) -> Bool {
  any sequence: Int {
    disputes.figure(id, sequence) > 0 and ending.votes.sum() <= disputes.figure(id, sequence)
  }
}

pub spec fn votes_in(version: Version, candidate: Int) -> Int {
  version.votes.get(candidate) else 0
}

pub spec fn total_floor(tally: Tally, districts: [District], leader: Int, rival: Int) -> Int {
  districts.sum(each => floor(each, tally.disputes, leader, rival)) - omitted_figures(tally)
}

// The lowest that the leader's margin over the rival can end in this district.
spec fn floor(district: District, disputes: Disputes, leader: Int, rival: Int) -> Int {
  if disputes.highest(district.place.id) > 0 { return -disputes.highest(district.place.id) }
  floor_among(district.accepted, district.held, district.place.registered, leader, rival)
}

spec fn floor_among(
  accepted: Version,
  held: [Version],
  registered: Int,
  leader: Int,
  rival: Int,
) -> Int {
  claim result <= floor_from(accepted, registered, leader, rival)
  claim every version in held { result <= floor_from(version, registered, leader, rival) }

  last = held.last() else return floor_from(accepted, registered, leader, rival)
  min(
    floor_among(accepted, held[..held.size - 1], registered, leader, rival),
    floor_from(last, registered, leader, rival),
  )
}

spec fn floor_from(version: Version, registered: Int, leader: Int, rival: Int) -> Int {
  counted = version.votes.sum() + version.blank + version.null + version.absent
  votes_in(version, leader) - votes_in(version, rival) - (registered - counted)
}

pub proof fn floors_add_up(
  districts: [District],
  disputes: Disputes,
  endings: [Version],
  leader: Int,
  rival: Int,
) {
  require every each in districts { has_no_ended_dispute(each, disputes) }
  require endings.size == districts.size
  require every at, ending in endings { could_end_as(districts[at], disputes, ending) }
  claim endings.sum(ending => votes_in(ending, leader))
      - endings.sum(ending => votes_in(ending, rival))
    >= districts.sum(each => floor(each, disputes, leader, rival))

  if districts.size > 0 {
    last = districts.size - 1
    floors_add_up(districts[..last], disputes, endings[..last], leader, rival)
    floor_holds(districts[last], disputes, endings[last], leader, rival)
  }
}

pub proof fn figures_add_up(
  ids: [Text],
  disputes: Disputes,
  endings: [Version],
  leader: Int,
  rival: Int,
) {
  require endings.size == ids.size
  require every at, ending in endings { fits_a_dispute(ids[at], disputes, ending) }
  claim endings.sum(ending => votes_in(ending, rival))
      - endings.sum(ending => votes_in(ending, leader))
    <= ids.sum(id => disputes.highest(id))

  if ids.size > 0 {
    last = ids.size - 1
    figures_add_up(ids[..last], disputes, endings[..last], leader, rival)
  }
}

// Without a dispute, the leader keeps their votes, and the rival gains at most those uncounted.
proof fn floor_holds(
  district: District,
  disputes: Disputes,
  ending: Version,
  leader: Int,
  rival: Int,
) {
  require has_no_ended_dispute(district, disputes), could_end_as(district, disputes, ending)
  claim votes_in(ending, leader) - votes_in(ending, rival)
    >= floor(district, disputes, leader, rival)
}
