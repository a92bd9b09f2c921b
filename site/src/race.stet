// One race: the penny is flipped until somebody's pattern appears, and cards are played in between.
import json { Json }
import ./pattern { Edit, Pattern, Side, edited, is_hit }

// A dozen pence go in at each flip, so a pot divides exactly among two, three or four winners.
pub const pence_per_flip = 12
pub const most_players = 4

// Everyone's pattern. A player is known by their seat, which is their position in this list.
pub type Field = List<Pattern> where 1 <= it.size <= most_players

// A card that the player in seat `by` plays on the pattern in seat `target`.
pub data Play { by: Int, target: Int, how: Edit }
pub Play is Json

pub type Event = toss(Side) | card(Play)

pub type Race {
  pub readonly drafted: Field,
  pub readonly field: Field,
  pub readonly flips: List<Side> = [],
  pub readonly events: List<Event> = [],
  pub readonly is_over: Bool = false,
  played_since_toss: List<Int> = [],
}
  claim @field.size == @drafted.size
  claim if @is_over { hit_count(@field, @flips) > 0 }
  // The events tell the whole story, so a race can be rebuilt from them.
  claim @flips == flips_in(@events) and @field == patterns_after(@drafted, @events)
  claim @is_over == (@events.last() is some(:toss(_)) and hit_count(@field, @flips) > 0)
  claim every seat: Int {
    @played_since_toss.has(seat) == has_played_since_toss(@events, seat)
  }
  // Nobody ever plays two cards without a toss between them.
  claim every at, event in @events {
    if event is :card(play) { not has_played_since_toss(@events[..at], play.by) }
  }

spec fn flips_in(events: [Event]) -> [Side] {
  last = events.last() else return []
  earlier = flips_in(events[..events.size - 1])
  if last is :toss(side) { earlier + [side] } else { earlier }
}

spec fn patterns_after(drafted: [Pattern], events: [Event]) -> [Pattern] {
  last = events.last() else return drafted
  earlier = patterns_after(drafted, events[..events.size - 1])
  :card(play) = last else return earlier
  target = earlier.get(play.target) else return earlier
  earlier.with_item_at(play.target, edited(target, play.how) else target)
}

// Whether any of the cards since the last toss is this seat's.
spec fn has_played_since_toss(events: [Event], seat: Int) -> Bool {
  some(:card(play)) = events.last() else return false
  play.by == seat or has_played_since_toss(events[..events.size - 1], seat)
}

// How many patterns the latest flips match.
pub fn hit_count(field: Field, flips: [Side]) -> Int {
  field.count(pattern => is_hit(pattern, flips))
}

pub fn Race.new(field: Field) -> Race {
  claim result.field == field and result.flips.is_empty() and not result.is_over
  claim result.drafted == field and result.events.is_empty() and result.pot() == 0

  Race { drafted: field, field }
}

// Whether this is that race, one event later.
pub spec fn Race.follows(self, before: Race, event: Event) -> Bool {
  @drafted == before.drafted and @events == before.events + [event]
}

// Whether that race has been through this one, or is it.
pub spec fn Race.is_moment_of(self, race: Race) -> Bool {
  @drafted == race.drafted
    and @events.size <= race.events.size
    and @events == race.events[..@events.size]
}

// Whether this is what a toss makes of that race.
pub spec fn Race.is_after_toss(self, before: Race, side: Side) -> Bool {
  @follows(before, :toss(side))
    and @flips == before.flips + [side]
    and @field == before.field
    and @is_over == (hit_count(@field, @flips) > 0)
}

pub fn Race.seats(self) -> List<Int> { List.filled_by(@field.size, seat => seat) }

pub fn Race.has_won(self, seat: Int) -> Bool {
  @is_over and 0 <= seat < @field.size and is_hit(@field[seat], @flips)
}

pub fn Race.winners(self) -> List<Int> {
  claim every seat: Int { result.has(seat) == @has_won(seat) }
  claim every i in 1..result.size { result[i - 1] < result[i] }

  @seats().filter(seat => @has_won(seat))
}

pub fn Race.toss(edit self, side: Side) {
  require not @is_over
  claim @flips == old @flips + [side] and @field == old @field
  claim @pot() == old @pot() + 12
  claim @is_after_toss(old self, side)

  // Unless it ends the race, a toss lets everyone play again.
  claim every seat in 0..@field.size { @is_open_to(seat) == not @is_over }

  // The winners are just those whose whole pattern is the latest flips, symbol for symbol.
  claim every seat, pattern in @field {
    spec start = @flips.size - pattern.size
    @has_won(seat) == (start >= 0 and every i, symbol in pattern { @flips[start + i] == symbol })
  }

  @flips.push(side)
  @events.push(:toss(side))
  @played_since_toss = []
  @is_over = hit_count(@field, @flips) > 0
}

// Cards are played between flips, and each player may play one before the next.
pub fn Race.is_open_to(self, seat: Int) -> Bool {
  claim result
    == (@flips.size > 0
      and not @is_over
      and 0 <= seat < @field.size
      and not has_played_since_toss(@events, seat))

  is_between_flips = not @flips.is_empty() and not @is_over
  is_between_flips and 0 <= seat < @field.size and not @played_since_toss.has(seat)
}

// Whether this seat has played a card since the last flip.
pub fn Race.has_just_played(self, seat: Int) -> Bool {
  claim result == has_played_since_toss(@events, seat)

  @played_since_toss.has(seat)
}

// The patterns as this card would leave them, or none if it can't be played.
pub fn Race.field_after(self, play: Play) -> Field? {
  if not @is_open_to(play.by) { return none }
  if play.how is :lengthen(_) and play.target == play.by { return none }

  pattern = try edited(try @field.get(play.target), play.how)
  var field: List<Pattern> = @field
  field[play.target] = pattern
  Field.of(field)
}

// Returns false if the card can't be played.
pub fn Race.play(edit self, play: Play) -> Bool {
  claim result
    == (old @is_open_to(play.by) and 0 <= play.target < @field.size and match play.how {
      :change(at) => 0 <= at < old @field[play.target].size
      :lengthen(_) => play.target != play.by and old @field[play.target].size < 5
    })

  claim if not result { identical(self, old self) }
  claim if result {
    @field[play.target] == edited(old @field[play.target], play.how)
  }

  claim every seat, pattern in old @field { seat == play.target or @field[seat] == pattern }

  // A card never wins a race or touches the flips, even if it makes a pattern match them.
  claim @is_over == old @is_over and @flips == old @flips
  claim if result {
    not old @flips.is_empty() and not @is_over and not @is_open_to(play.by)
  }

  // A card shuts out its own player, and lets nobody back in.
  claim if result {
    @follows(old self, :card(play)) and every seat: Int {
      @is_open_to(seat) == (old @is_open_to(seat) and seat != play.by)
    }
  }

  @field = @field_after(play) else return false
  @events.push(:card(play))
  @played_since_toss.push(play.by)
  true
}

pub fn Race.pot(self) -> Int { @flips.size * pence_per_flip }

pub spec fn winnings(race: Race, seat: Int) -> Int {
  opaque
  if race.has_won(seat) { race.flips.size * 12 / hit_count(race.field, race.flips) } else { 0 }
}

// What each seat takes from the pot.
pub fn Race.payouts(self) -> List<Int> {
  claim result.size == @field.size
  claim every seat, pence in result { pence == winnings(self, seat) }
  claim result.sum() == if @is_over { @pot() } else { 0 }
  claim every seat, pence in result {
    if @has_won(seat) { pence > 0 } else { pence == 0 }
  }

  claim every a in 0..@field.size {
    every b in 0..@field.size {
      if @has_won(a) and @has_won(b) { result[a] == result[b] }
    }
  }

  claim every seat, pence in result {
    if @has_won(seat) { pence * hit_count(@field, @flips) == @pot() }
  }

  if not @is_over { return List.filled(@field.size, 0) }
  divide(@pot(), @field, @flips)
}

// Divides a sum equally among the patterns that the latest flips match.
pub fn divide(sum: Int, field: Field, flips: [Side]) -> List<Int> {
  require sum % pence_per_flip == 0 and hit_count(field, flips) > 0
  claim result.size == field.size and result.sum() == sum
  claim every seat, pattern in field {
    result[seat] == if is_hit(pattern, flips) { sum / hit_count(field, flips) } else { 0 }
  }

  share = sum / hit_count(field, flips)
  var shares = List<Int>()
  for seat, pattern in field {
    invariant shares.sum() == share * field[..seat].count(other => is_hit(other, flips))

    shares.push(if is_hit(pattern, flips) { share } else { 0 })
  }

  shares
}
