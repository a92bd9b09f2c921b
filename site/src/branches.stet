// The ways that the next few flips can go, and everyone's chances along each.
import ./chance { Millionths }
import ./odds { Odds }
import ./pattern { Side, is_hit }
import ./race { Field }

// `path` is the flips that lead here. A branch that has winners goes no further.
pub data Branch { path: List<Side>, chances: List<Millionths>, winners: List<Int> }

// The root comes first, and each branch comes after the one that it grows from.
pub fn grow(field: Field, flips: [Side], depth: Int) -> List<Branch> {
  claim result.size > 0 and result[0].path.is_empty()
  claim if Odds(field) returns odds {
    every branch in result { is_true_to(branch, odds, flips) }
  }

  // A branch forks into heads and tails just when nobody has won on it and there's room.
  claim every parent in result {
    if can_fork(parent, depth) { has_forked(parent, result) }
  }

  claim every at in 1..result.size {
    any parent in result[..at] {
      can_fork(parent, depth) and any side: Side { result[at].path == parent.path + [side] }
    }
  }

  odds = Odds(field)
  seats = List.filled_by(field.size, seat => seat)
  now = seats.map(seat => odds.before_toss(seat, flips).millionths())
  var branches: List<Branch> = [Branch { path: [], chances: now, winners: [] }]
  var next = 0
  while branches.get(next) is some(parent) {
    invariant next <= branches.size
    invariant every done in branches[..next] {
      if can_fork(done, depth) { has_forked(done, branches) }
    }

    next += 1
    if parent.path.size == depth or not parent.winners.is_empty() { continue }
    branches += Side.all.map(side => branch_at(odds, seats, flips, copy parent.path + [side]))
  }

  branches
}

// A branch has the chances that the lanes would show after its flips, and names just the winners.
// The root has none, since its last flip has already counted.
spec fn is_true_to(branch: Branch, odds: Odds, flips: [Side]) -> Bool {
  (landed, is_root) = (flips + branch.path, branch.path.is_empty())
  landed.size <= Size.max_items()
    and branch.chances.size == odds.field.size
    and (every seat, shown in branch.chances {
      exact = if is_root { odds.before_toss(seat, flips) } else { odds.after_toss(seat, landed) }
      shown == exact.millionths()
    })
    and every seat: Int {
      branch.winners.has(seat)
        == (not is_root and 0 <= seat < odds.field.size and is_hit(odds.field[seat], landed))
    }
}

spec fn can_fork(branch: Branch, depth: Int) -> Bool {
  branch.path.size != depth and branch.winners.is_empty()
}

spec fn has_forked(parent: Branch, branches: [Branch]) -> Bool {
  branches.any(child => child.path == parent.path + [Side.heads])
    and branches.any(child => child.path == parent.path + [Side.tails])
}

fn branch_at(odds: Odds, seats: [Int], flips: [Side], take path: List<Side>) -> Branch {
  claim result.path == path

  landed = flips + path
  Branch {
    path,
    chances: seats.map(seat => odds.after_toss(seat, landed).millionths()),
    winners: seats.filter(seat => is_hit(odds.field[seat], landed)),
  }
}
