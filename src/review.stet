// What an editor reads before deciding on a held version or a dispute.
import printf
import ./district { District }
import ./tally { Tally }
import ./version { Version }

pub fn describe_held(count: Tally) -> Text {
  var text = ""
  for district in count.districts {
    for held in district.held.sorted_by(version => version.sequence) {
      text.add(describe(district, held, count.candidates))
    }
  }

  for id in count.disputes.districts().sorted() {
    for (sequence, figure) in count.disputes.list_in(id) {
      // The feed chose this id, if the election omits it.
      text.add("{printf.replace_control_chars(id)}: version {sequence} has {figure} ")
      text.add("registered voters, {contrast(figure, count.registered(id))}\n")
    }
  }

  if text.is_empty() { "Nothing is held.\n" } else { text }
}

fn contrast(figure: Int, registered: Int) -> Text {
  if figure == registered { return "as the election now does, but hasn't been counted" }
  "but the election has {registered}"
}

fn describe(district: District, held: Version, candidates: [Text]) -> Text {
  place = district.place
  accepted = district.accepted
  var text = "{place.id} ({place.city}, {place.state}): "
  text.add("version {held.sequence} would replace version {accepted.sequence}\n")
  for at, name in candidates {
    text.add(change_line(name, accepted.votes[at], held.votes[at]))
  }

  text.add(change_line("blank", accepted.blank, held.blank))
  text.add(change_line("null", accepted.null, held.null))
  text.add(change_line("absent", accepted.absent, held.absent))
  text
}

fn change_line(label: Str, was: Int, now: Int) -> Text {
  if now == was { return "" }
  warning = if now < was { " (down {was - now})" } else { "" }
  "  {label}: {was} -> {now}{warning}\n"
}
