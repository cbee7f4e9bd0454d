import ./samples { report, tally_of, with_voters }

test "each held version is listed with the counts that it would change" {
  count = tally_of([
    report("a", 1, [30, 20, 0], absent: 4),
    report("a", 3, [30, 20, 0]),
    report("a", 2, [20, 35, 0], absent: 4),
    report("b", 1, [5, 5, 0]),
  ])
  expect describe_held(count) == """
    a (Recife, PE): version 2 would replace version 1
      Ana: 30 -> 20 (down 10)
      Bruno: 20 -> 35
    a (Recife, PE): version 3 would replace version 1
      absent: 4 -> 0 (down 4)

    """
}

test "disputes come after the holds, by district and then by number" {
  var count = tally_of([report("d", 1, [5, 5, 0]), report("d", 2, [4, 5, 0])])
  for (id, sequence, figure) in [("d", 10, 101), ("d", 9, 300), ("aa", 1, 7), ("a", 1, 200)] {
    expect count.receive(with_voters(id, sequence, figure)) fails _
  }

  expect describe_held(count) == """
    d (Recife, PE): version 2 would replace version 1
      Ana: 5 -> 4 (down 1)
    a: version 1 has 200 registered voters, but the election has 100
    aa: version 1 has 7 registered voters, but the election has 0
    d: version 9 has 300 registered voters, but the election has 100
    d: version 10 has 101 registered voters, but the election has 100

    """
}

test "a district's id can't add a line to the list, or control the editor's terminal" {
  var count = tally_of([])
  expect count.receive(with_voters("z\n\u{1b}[2J", 1, 7)) fails _
  expect describe_held(count)
    == "z\u{fffd}\u{fffd}[2J: version 1 has 7 registered voters, but the election has 0\n"
}

expect describe_held(tally_of([])) == "Nothing is held.\n"
