// Everyone's chances at each moment of a race.
import ./helpers { race_of }

test "a timeline has the chances after every toss and every card" {
  beats = timeline(race_of("HHH THH", "T 0>0:0 HH"))
  expect beats.map(beat => Int(beat.chances[0].millionths()))
    == [125_000, 0, 500_000, 500_000, 500_000]
  expect beats.map(beat => beat.flip_count) == [0, 1, 1, 2, 3]
}
