import ./samples { report, tally_of }

test "each held version is listed with the counts that it would change" {
  count = tally_of([
    report("a", 1, 30, 20, absent: 4),
    report("a", 3, 30, 20),
    report("a", 2, 20, 35, absent: 4),
    report("b", 1, 5, 5),
  ])
  expect describe_held(count) == """
    a (Recife, PE): version 2 would replace version 1
      Ana: 30 -> 20 (down 10)
      Bruno: 20 -> 35
    a (Recife, PE): version 3 would replace version 1
      absent: 4 -> 0 (down 4)

    """
}

expect describe_held(tally_of([])) == "Nothing is held.\n"
