import ./helpers { race_of }
import ./race { Play }

test "a timeline has the chances after every toss and every card" {
  var race = race_of("HHH THH", "T")
  expect race.play(Play { by: 0, target: 0, how: :change(0) })
  race.toss(:heads)
  race.toss(:heads)
  beats = timeline(race)
  expect beats.map(beat => Int(beat.chances[0].millionths()))
    == [125_000, 0, 500_000, 500_000, 500_000]
  expect beats.map(beat => beat.flip_count) == [0, 1, 1, 2, 3]
}
