// Solves a race's equations in whole numbers, so that nothing is rounded. None of this is trusted,
// since odds.stet checks every answer.
import ./pattern { Side }
import ./progress { progress }
import ./race { Field, divide, hit_count, pence_per_flip }

// For each opening, the chance of each seat is its weight divided by `whole`.
pub data Solution { weights: Map<List<Side>, List<Int>>, whole: Int }

pub fn solve(field: Field) -> Solution {
  states = openings(field)
  var rows = states.map(state => equation(field, states, state))
  determinant = eliminate(edit rows)

  var weights = Map<List<Side>, List<Int>>()
  for i, state in states { weights[state] = rows[i][states.size..] }
  Solution { weights, whole: determinant * pence_per_flip }
}

fn openings(field: Field) -> List<List<Side>> {
  var found = List<List<Side>>()
  for pattern in field {
    for size in 0..pattern.size {
      opening: List<Side> = pattern[..size]
      if not found.has(opening) { found.push(opening) }
    }
  }

  found
}

// Twice a state's value is the sum of what heads and tails lead to. The row has a coefficient for
// each state, and then the twelfths that each seat wins outright.
fn equation(field: Field, states: [List<Side>], state: List<Side>) -> List<Int> {
  var row = states.map(other => if other == state { 2 } else { 0 }) + List.filled(field.size, 0)
  for side in Side.all {
    flips = copy state + [side]
    if hit_count(field, flips) > 0 {
      for seat, share in divide(pence_per_flip, field, flips) { row[states.size + seat] += share }
    } else {
      next = states.find(progress(field, flips)) else panic("progress is always an opening")
      row[next] -= 1
    }
  }

  row
}

// Bareiss's elimination, in which every division is exact. It returns the determinant, and leaves
// each row's answers multiplied by that. No pivot is zero, since a race can end from every state.
fn eliminate(edit rows: List<List<Int>>) -> Int {
  var last_pivot = 1
  for column in 0..rows.size {
    pivot_row = copy rows[column]
    pivot = pivot_row[column]
    for i in 0..rows.size {
      if i == column { continue }
      factor = rows[i][column]
      for j, entry in pivot_row {
        rows[i][j] = (rows[i][j] * pivot - factor * entry) / last_pivot
      }
    }

    last_pivot = pivot
  }

  last_pivot
}
