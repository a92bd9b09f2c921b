// Everyone's exact chances, supposing that no more cards are played. A chance is the share of the
// pot that a player can expect, so a dead heat between two counts as half a win for each.
import ./chance { Chance }
import ./pattern { Side, is_hit }
import ./progress { progress, progress_is_enough, spec_progress }
import ./race { Field, Race, divide, hit_count, pence_per_flip }
import ./solver { Solution, solve }

// The odds for one set of patterns, after any flips at all.
pub type Odds { pub readonly field: Field, solution: Solution }
  claim is_solved(@field, @solution)

pub fn Odds.new(field: Field) -> Odds {
  claim result.field == field

  solution = solve(field)
  if not is_solved(field, solution) { panic("the odds don't satisfy their equations") }
  Odds { field, solution }
}

// A seat's chance while the penny is yet to be tossed again. Nobody has won then, even if a card
// has just made their pattern match these flips.
pub fn Odds.before_toss(self, seat: Int, flips: [Side]) -> Chance {
  require 0 <= seat < @field.size

  Chance { part: weight(@field, @solution, seat, flips), whole: @solution.whole }
}

// A seat's chance when the last of these flips has just landed, which may have ended the race.
pub fn Odds.after_toss(self, seat: Int, flips: [Side]) -> Chance {
  require 0 <= seat < @field.size
  spec winner_count = hit_count(@field, flips)
  claim if winner_count == 0 {
    result == @before_toss(seat, flips)
  } else {
    result.part * winner_count == if is_hit(@field[seat], flips) { result.whole } else { 0 }
  }

  Chance { part: landed_weight(@field, @solution, seat, flips), whole: @solution.whole }
}

// Every seat's chance in a race as it stands, or its share of the pot once the race is over.
pub fn chances(race: Race) -> List<Chance> {
  claim result.size == race.field.size
  claim if Odds(race.field) returns odds {
    every seat, chance in result {
      chance
        == if race.is_over {
          odds.after_toss(seat, race.flips)
        } else {
          odds.before_toss(seat, race.flips)
        }
    }
  }

  // What's shown for a finished race is the part of the pot that was really paid.
  claim if race.is_over {
    every seat, pence in race.payouts() {
      result[seat].part * race.pot() == pence * result[seat].whole
    }
  }

  odds = Odds(race.field)
  race.seats().map(seat => {
    if race.is_over {
      odds.after_toss(seat, race.flips)
    } else {
      odds.before_toss(seat, race.flips)
    }
  })
}

fn weight(field: Field, solution: Solution, seat: Int, flips: [Side]) -> Int {
  weights = solution.weights.get(progress(field, flips)) else panic("an opening has no odds")
  weights[seat]
}

fn landed_weight(field: Field, solution: Solution, seat: Int, flips: [Side]) -> Int {
  winner_count = hit_count(field, flips)
  if winner_count == 0 { return weight(field, solution, seat, flips) }
  if is_hit(field[seat], flips) { solution.whole / winner_count } else { 0 }
}

fn is_solved(field: Field, solution: Solution) -> Bool {
  solution.whole > 0
    and solution.whole % pence_per_flip == 0
    and solution.weights.all((opening, weights) => {
      weights.size == field.size
        and weights.sum() == solution.whole
        and is_balanced(field, solution, opening, weights)
    })
}

fn is_balanced(field: Field, solution: Solution, opening: List<Side>, weights: [Int]) -> Bool {
  (then_heads, then_tails) = (opening + [Side.heads], opening + [Side.tails])
  for seat, part in weights {
    on_heads = landed_weight(field, solution, seat, then_heads)
    on_tails = landed_weight(field, solution, seat, then_tails)
    if 2 * part != on_heads + on_tails { return false }
  }

  true
}

// After any flips at all, a chance is the average of what it will be after heads and after tails.
// A race always ends sooner or later, so only the true odds have this property.
pub proof fn odds_are_fair(odds: Odds, seat: Int, flips: [Side]) {
  require 0 <= seat < odds.field.size and flips.size < Size.max_items()

  claim if odds.before_toss(seat, flips) returns now
      and odds.after_toss(seat, flips + [Side.heads]) returns on_heads
      and odds.after_toss(seat, flips + [Side.tails]) returns on_tails {
    2 * now.part == on_heads.part + on_tails.part
      and now.whole == on_heads.whole
      and now.whole == on_tails.whole
  }

  (field, solution) = (odds.field, odds.solution)
  opening = progress(field, flips)

  // The opening was checked, and either toss does to these flips what it does to their opening.
  same_landing(field, solution, seat, flips, :heads)
  same_landing(field, solution, seat, flips, :tails)  // Tails is just like heads.
  if solution.weights.get(opening) is some(weights) {
    prove is_balanced(field, solution, opening, weights)
  }
}

// The same goes for the chances that the lanes show and the rivals weigh, from one toss to the
// next.
pub proof fn chances_are_fair(race: Race, on_heads: Race, on_tails: Race, seat: Int) {
  require not race.is_over and 0 <= seat < race.field.size and race.flips.size < Size.max_items()
  require on_heads.is_after_toss(race, :heads) and on_tails.is_after_toss(race, :tails)

  claim if chances(race) returns now
      and chances(on_heads) returns heads
      and chances(on_tails) returns tails {
    2 * now[seat].part == heads[seat].part + tails[seat].part
      and now[seat].whole == heads[seat].whole
      and now[seat].whole == tails[seat].whole
  }

  odds_are_fair(Odds(race.field), seat, race.flips)
}

// Between them, the players can expect the whole pot and no more.
pub proof fn chances_add_up(race: Race, shown: [Chance]) {
  require chances(race) returns _ and chances(race) == shown
  claim every chance in shown { chance.whole == shown.map(other => other.part).sum() }

  (solution, parts) = (Odds(race.field).solution, shown.map(chance => chance.part))
  if race.is_over {
    prove parts == divide(solution.whole, race.field, race.flips)
  } else {
    prove solution.weights.get(progress(race.field, race.flips)) is some(weights)
      and parts == weights
  }

  prove parts.sum() == solution.whole
}

proof fn same_landing(field: Field, solution: Solution, seat: Int, flips: [Side], side: Side) {
  require 0 <= seat < field.size and flips.size < Size.max_items()

  spec kept = spec_progress(field, flips) + [side]
  claim landed_weight(field, solution, seat, flips + [side])
    == landed_weight(field, solution, seat, kept)

  progress_is_enough(field, flips, side)
}
