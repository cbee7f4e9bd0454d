import ./samples { tally_of, with_voters }

test "an omitted district is only listed while it has a dispute" {
  var count = tally_of([])
  for id in ["a", "y", "z"] { expect count.receive(with_voters(id, 1, 200)) fails _ }
  expect omitted(count) == ["y", "z"]
  expect count.decide(:reject, "y", 1) and omitted(count) == ["z"]
}
