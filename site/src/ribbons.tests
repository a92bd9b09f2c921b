// Where the diagram's bands and ribbons go.
import ./branches { grow }
import ./helpers { field_of, sides }
import ./race { Field }

test "a ribbon runs from its part of the parent's band to the child's" {
  frame = Frame { width: 300.0, height: 100.0, depth: 1, root_width: 20.0, label_width: 80.0 }
  nodes = lay_out(grow(field_of("HHT THH"), sides("H"), 1), frame)

  // The root is 66 high, from 17, and half is each player's. Tails is all the second player's.
  expect nodes[1].bands[0].ribbon.starts_with(
    "M 20.0,17.0 C 113.0,17.0 113.0,8.5 206.0,8.5 L 206.0,41.5"
  )
  expect nodes[2].bands[1].ribbon.starts_with(
    "M 20.0,50.0 C 113.0,50.0 113.0,58.5 206.0,58.5 L 206.0,91.5"
  )
}

test "each band is as thick as the two that it splits into" (field: Field, flips: List<Side>) {
  nodes = lay_out(grow(field, flips, wide.depth), wide)
  for node in nodes {
    children = nodes.filter(other => {
      other.branch.path.size == node.branch.path.size + 1
        and other.branch.path[..node.branch.path.size] == node.branch.path
    })

    expect children.size
      == if node.branch.winners.is_empty() and node.branch.path.size < 4 { 2 } else { 0 }
    for seat, band in node.bands {
      outflow = children.sum(child => child.bands[seat].height)
      expect children.is_empty() or (band.height - outflow).abs() < 0.01
    }
  }
}
