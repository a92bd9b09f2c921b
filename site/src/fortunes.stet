// How everyone's chances rose and fell in a race.
import ./chance { Chance }
import ./odds { chances, chances_add_up }
import ./race { Event, Field, Race, winnings }

// The race just after an event. The first beat is the start, and has none.
pub data Beat { event: Event?, field: Field, flip_count: Int, chances: List<Chance> }

pub fn timeline(race: Race) -> List<Beat> {
  claim result.size == race.events.size + 1
  claim every beat in result {
    beat.chances.size == race.field.size and is_whole(beat.chances)
  }

  // Each beat has just what the lanes showed at that moment, and the last is the race as it stands.
  claim every moment: Race {
    if moment.is_moment_of(race) { is_beat_of(result[moment.events.size], moment) }
  }

  claim if race.is_over { is_paid(result[race.events.size].chances, race) }

  var so_far = Race(race.drafted)
  var beats: List<Beat> = [beat_of(so_far)]
  for at, event in race.events {
    invariant so_far.drafted == race.drafted and so_far.events == race.events[..at]
    invariant beats.size == at + 1
    invariant if so_far.is_over { is_paid(beats[at].chances, so_far) }
    invariant every moment: Race {
      if moment.is_moment_of(race) and moment.events.size <= at {
        is_beat_of(beats[moment.events.size], moment)
      }
    }

    match event {
      :toss(side) => so_far.toss(side)
      :card(play) => if not so_far.play(play) { panic("a race recorded a card that it refused") }
    }

    beats.push(beat_of(so_far))
  }

  beats
}

// Whether these have one denominator, and add up to a certainty.
pub spec fn is_whole(shares: [Chance]) -> Bool {
  every share in shares { share.whole == shares.map(other => other.part).sum() }
}

// Whether these are the shares of the pot that were paid.
pub spec fn is_paid(shares: [Chance], race: Race) -> Bool {
  every seat, share in shares {
    share.part * race.flips.size * 12 == winnings(race, seat) * share.whole
  }
}

pub spec fn is_beat_of(beat: Beat, race: Race) -> Bool {
  beat.event == race.events.last()
    and beat.field == race.field
    and beat.flip_count == race.flips.size
    and if chances(race) returns shown { beat.chances == shown }
}

fn beat_of(race: Race) -> Beat {
  claim result.chances.size == race.field.size and is_whole(result.chances)
  claim if race.is_over { is_paid(result.chances, race) }
  claim every same: Race {
    if same.drafted == race.drafted and same.events == race.events { is_beat_of(result, same) }
  }

  shown = chances(race)
  proof chances_add_up(race, shown)
  Beat { event: race.events.last(), field: race.field, flip_count: race.flips.size, chances: shown }
}
