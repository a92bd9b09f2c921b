// Which branches grow from a race.
import ./helpers { field_of, sides }
import ./pattern { spell }

test "a branch stops where somebody wins" {
  branches = grow(field_of("HHH THH"), sides("HH"), 3)
  paths = branches.map(branch => spell(branch.path))
  expect paths == ["", "H", "T", "TH", "TT", "THH", "THT", "TTH", "TTT"]
  expect branches.map(branch => branch.winners) == [[], [0], [], [], [], [1], [], [], []]
}
