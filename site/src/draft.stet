// The draft that opens a round, in which each player takes a pattern that nobody else has.
import ./pattern { Pattern, Side, drafted_size }
import ./race { Field, most_players }

pub const choices: List<Pattern> = every_pattern()

// There are eight patterns of three flips, and each is on offer once.
claim choices.size == 8
  and every at, pattern in choices { pattern.size == 3 and not choices[..at].has(pattern) }

fn every_pattern() -> List<Pattern> {
  var patterns = List<Pattern>()
  for first in Side.all {
    for second in Side.all {
      for third in Side.all { patterns.push([first, second, third]) }
    }
  }

  patterns
}

// `picks` are in the order that they were made, and `order` has the seat that makes each.
pub type Draft { pub readonly order: List<Int>, pub readonly picks: List<Pattern> = [] }
  claim is_permutation(@order, range_list(0, @order.size)) and @picks.size <= @order.size
  claim every pick in @picks { pick.size == drafted_size }
  claim every later in 0..@picks.size {
    every earlier in 0..later { @picks[earlier] != @picks[later] }
  }

// Picking late is an advantage, so the richest goes first. Among equals the first seat goes last,
// which lets a newcomer see what they're up against.
pub fn Draft.new(purses: [Int]) -> Draft {
  claim is_richest_first(result.order, purses) and result.picks.is_empty()

  seats = List.filled_by(purses.size, seat => seat)
  Draft { order: seats.sorted_by(seat => (-purses[seat], -seat)) }
}

// Every seat has a turn, and comes before all who are poorer, and all its equals in earlier seats.
pub spec fn is_richest_first(order: [Int], purses: [Int]) -> Bool {
  order.size == purses.size
    and (every seat in 0..purses.size { order.has(seat) })
    and (every seat in order { 0 <= seat < purses.size })
    and every later in 0..order.size {
      every earlier in 0..later {
        purses[order[earlier]] > purses[order[later]]
          or (purses[order[earlier]] == purses[order[later]] and order[earlier] > order[later])
      }
    }
}

// Whose turn it is, or none once everyone has picked.
pub fn Draft.turn(self) -> Int? { @order.get(@picks.size) }

pub fn Draft.pattern_of(self, seat: Int) -> Pattern? {
  claim every i, pick in @picks {
    if @order[i] == seat { result == pick }
  }

  @picks.get(try @order.find(seat))
}

pub fn Draft.owner_of(self, pattern: Pattern) -> Int? {
  claim (result is none) == not @picks.has(pattern)

  @order.get(try @picks.find(pattern))
}

// Returns false if it isn't this seat's turn, or the pattern isn't on offer.
pub fn Draft.pick(edit self, seat: Int, pattern: Pattern) -> Bool {
  spec is_on_offer = pattern.size == drafted_size and not old @picks.has(pattern)
  claim result == (old @turn() == seat and is_on_offer)
  claim if result { @picks == old @picks + [pattern] } else { identical(self, old self) }
  claim @order == old @order

  if @turn() != seat or pattern.size != drafted_size or @picks.has(pattern) { return false }
  @picks.push(pattern)
  true
}

// The seats that have a pattern, in seat order.
pub fn Draft.seats_filled(self) -> List<Int> {
  claim if @turn() is none { result == range_list(0, @order.size) }

  @order[..@picks.size].sorted()
}

// Those seats' patterns, or none before the first pick.
pub fn Draft.field(self) -> Field? {
  // Once everyone has picked, each seat has the pattern that it took.
  claim if @turn() is none and 1 <= @order.size <= most_players {
    result is some(field)
      and field.size == @order.size
      and every i, seat in @order { field[seat] == @picks[i] }
  }

  Field.of(@seats_filled().filter_map(seat => @pattern_of(seat)))
}
