// How everyone's chances rose and fell in a race.
import ./chance { Chance }
import ./odds { chances }
import ./race { Event, Field, Race }

// The race just after an event. The first beat is the start, and has none.
pub data Beat { event: Event?, field: Field, flip_count: Int, chances: List<Chance> }

pub fn timeline(race: Race) -> List<Beat> {
  claim result.size == race.events.size + 1
  claim every beat in result { beat.chances.size == race.field.size }

  // Each beat has just what the lanes showed at that moment, and the last is the race as it stands.
  claim every moment: Race {
    if moment.is_moment_of(race) { is_beat_of(result[moment.events.size], moment) }
  }

  var replay = Race(race.drafted)
  var beats: List<Beat> = [beat_of(replay)]
  for at, event in race.events {
    invariant replay.drafted == race.drafted and replay.events == race.events[..at]
    invariant beats.size == at + 1
    invariant every moment: Race {
      if moment.is_moment_of(race) and moment.events.size <= at {
        is_beat_of(beats[moment.events.size], moment)
      }
    }

    match event {
      :toss(side) => replay.toss(side)
      :card(play) => if not replay.play(play) { panic("a race recorded a card that it refused") }
    }

    beats.push(beat_of(replay))
  }

  beats
}

pub spec fn is_beat_of(beat: Beat, race: Race) -> Bool {
  beat.event == race.events.last()
    and beat.field == race.field
    and beat.flip_count == race.flips.size
    and if chances(race) returns shown { beat.chances == shown }
}

fn beat_of(race: Race) -> Beat {
  claim result.chances.size == race.field.size
  claim every same: Race {
    if same.drafted == race.drafted and same.events == race.events { is_beat_of(result, same) }
  }

  Beat {
    event: race.events.last(),
    field: race.field,
    flip_count: race.flips.size,
    chances: chances(race),
  }
}
