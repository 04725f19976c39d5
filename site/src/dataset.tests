import ./pasting { read_pairs }

test "only entries that would look the same are numbered, and never with a number that's taken" {
  three = "1,2\n2,4\n3,5"
  pastes = [three, "{three}\n4,4", "x 2,y\n{three}", "1,9\n2,4\n3,1", "x  2,y\n{three}"]
  expect entries_for(pastes.map(text => read_pairs(text)))
    == ["y by x (3)", "y by x (4)", "y by x 2 (3)", "y by x 3 (3)", "y by x 2 2 (3)"]
}
