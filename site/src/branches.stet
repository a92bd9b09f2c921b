// The ways that the next few flips can go, and everyone's chances along each.
import ./chance { Millionths }
import ./odds { Odds }
import ./pattern { Side, is_hit }
import ./race { Field }

// `path` is the flips that lead here. A branch that has winners goes no further.
pub data Branch { path: List<Side>, chances: List<Millionths>, winners: List<Int> }

// The root comes first, and each branch comes after the one that it grows from.
pub fn grow(field: Field, flips: [Side], depth: Int) -> List<Branch> {
  odds = Odds(field)
  seats = List.filled_by(field.size, seat => seat)
  now = seats.map(seat => odds.before_toss(seat, flips).millionths())
  var branches: List<Branch> = [Branch { path: [], chances: now, winners: [] }]
  var next = 0
  while branches.get(next) is some(parent) {
    next += 1
    if parent.path.size == depth or not parent.winners.is_empty() { continue }
    branches += Side.all.map(side => branch_at(odds, seats, flips, copy parent.path + [side]))
  }

  branches
}

fn branch_at(odds: Odds, seats: [Int], flips: [Side], take path: List<Side>) -> Branch {
  landed = flips + path
  Branch {
    path,
    chances: seats.map(seat => odds.after_toss(seat, landed).millionths()),
    winners: seats.filter(seat => is_hit(odds.field[seat], landed)),
  }
}
