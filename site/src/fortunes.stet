// How everyone's chances rose and fell in a race.
import ./chance { Chance }
import ./odds { chances }
import ./race { Event, Field, Race }

// The race just after an event. The first beat is the start, and has none.
pub data Beat { event: Event?, field: Field, flip_count: Int, chances: List<Chance> }

pub fn timeline(race: Race) -> List<Beat> {
  var replay = Race(race.drafted)
  var beats: List<Beat> = [beat_of(replay)]
  for event in race.events {
    match event {
      :toss(side) => replay.toss(side)
      :card(play) => if not replay.play(play) { panic("a race recorded a card that it refused") }
    }

    beats.push(beat_of(replay))
  }

  beats
}

fn beat_of(race: Race) -> Beat {
  Beat {
    event: race.events.last(),
    field: race.field,
    flip_count: race.flips.size,
    chances: chances(race),
  }
}
