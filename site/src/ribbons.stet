// Lays branches out as a flow. Each flip halves a branch's height, and each player has a band of
// it in proportion to their chance. A chance is the average of those after heads and tails, so a
// band splits exactly into the two ribbons that leave it.
import ./branches { Branch }
import ./chance { Millionths, certain }
import ./pattern { Side }

pub data Frame { width: F64, height: F64, depth: Int, root_width: F64, label_width: F64 }

pub const wide = Frame {
  width: 640.0,
  height: 432.0,
  depth: 4,
  root_width: 86.0,
  label_width: 118.0,
}

pub const narrow = Frame {
  width: 350.0,
  height: 320.0,
  depth: 3,
  root_width: 42.0,
  label_width: 108.0,
}

// The part of its row that a branch fills. The rest is the gap to its neighbors.
const fill = 0.66
const node_width = 34.0
const tip_width = 14.0

// `ribbon` is an SVG path from the same player's band in the branch before.
pub data Band { chance: Millionths, top: F64, height: F64, ribbon: Text = "" }

pub data Node { branch: Branch, left: F64, width: F64, middle: F64, height: F64, bands: List<Band> }

pub fn lay_out(branches: [Branch], frame: Frame) -> List<Node> {
  var nodes = List<Node>()
  for branch in branches {
    var node = place(branch, frame)
    if branch.path.last() is some(side) {
      before = branch.path[..branch.path.size - 1]
      parent = nodes.first_where(other => other.branch.path == before) else panic("no parent")
      for seat in 0..node.bands.size { node.bands[seat].ribbon = ribbon(parent, node, seat, side) }
    }

    nodes.push(node)
  }

  nodes
}

fn place(branch: Branch, frame: Frame) -> Node {
  var row_top = 0.0, row_height = frame.height
  for side in branch.path {
    row_height /= 2.0
    if side == :tails { row_top += row_height }
  }

  (middle, height) = (row_top + row_height / 2.0, row_height * fill)
  level = branch.path.size
  (left, width) = column(level, frame)
  bands = stack(branch.chances, middle - height / 2.0, height)
  Node { branch, left, width, middle, height, bands }
}

// The left edge and the width of the branches that are this many flips away.
fn column(level: Int, frame: Frame) -> (F64, F64) {
  if level == 0 { return (0.0, frame.root_width) }
  span = frame.width - frame.label_width - frame.root_width - tip_width + node_width
  left = frame.root_width - node_width + span * F64(level) / F64(frame.depth)
  (left, if level == frame.depth { tip_width } else { node_width })
}

fn stack(chances: [Millionths], top: F64, height: F64) -> List<Band> {
  scale = height / F64(certain)
  List.filled_by(chances.size, seat => Band {
    chance: chances[seat],
    top: top + F64(chances[..seat].sum(chance => Int(chance))) * scale,
    height: F64(chances[seat]) * scale,
  })
}

// Heads leaves from the top of the parent's band, and tails from the bottom.
fn ribbon(parent: Node, child: Node, seat: Int, side: Side) -> Text {
  (from, to) = (parent.bands[seat], child.bands[seat])
  start = if side == :heads { from.top } else { from.top + from.height - to.height }
  (left, right) = (parent.left + parent.width, child.left)
  bend = (left + right) / 2.0
  (start_low, end_low) = (start + to.height, to.top + to.height)
  upper =
    "M {point(left, start)} C {point(bend, start)} {point(bend, to.top)} {point(right, to.top)}"
  lower = "C {point(bend, end_low)} {point(bend, start_low)} {point(left, start_low)}"
  "{upper} L {point(right, end_low)} {lower} Z"
}

fn point(x: F64, y: F64) -> Text { "{x.to_fixed(1)},{y.to_fixed(1)}" }
