// A line for each player's chance, through every toss and card of a race.
import ./chance { Millionths, certain }
import ./fortunes { Beat }

const height = 150.0
const top = 10.0
const bottom = 120.0
const left = 40.0
const right_margin = 14.0

// A short race is spaced as if it had this many steps, so that it grows across the chart.
const fewest_steps = 8

// Tosses that are closer together than this are too crowded to label.
const label_width = 11.0

// Each line is thinner than the one beneath it, so that equal chances all show.
const top_line_width = 3.0
const line_width_step = 1.75

// `featured` is a seat to pick out, and the beat from which to do so. `marked` is a beat to
// draw a line through.
pub view Chart(
  beats: [Beat],
  width: F64,
  label: Str,
  featured: (Int, Int)? = none,
  marked: Int? = none,
) {
  live steps =
    max(beats.size - 1, if featured is none and marked is none { fewest_steps } else { 1 })
  live step = (width - left - right_margin) / F64(@steps)

  <svg class="chart" viewBox="0 0 {width} {height}" role="img" aria-label={label}>
    for level in [0, 50, 100] {
      y = y_of(level * certain / 100)
      <line class="level" x1={left} x2={width - right_margin} y1={y} y2={y}/>
      <text class="scale" x={left - 7.0} y={y}>"{level}%"</text>
    }
    for i, beat in beats key i {
      <Tick beat={beat} x={x_of(i, @step)} has_room={@step > label_width}/>
    }
    for seat, chance in beats[beats.size - 1].chances key seat {
      lines_above = F64(beats[0].chances.size - 1 - seat)
      thickness = top_line_width + lines_above * line_width_step
      <g class="line seat-{seat}" class.faint={featured is not none} stroke-width={thickness}>
        <polyline points={points(beats, seat, 0, @step)}/>
        <circle
          cx={x_of(beats.size - 1, @step)}
          cy={y_of(chance.millionths())}
          r={thickness / 2.0 + 3.0}
        />
      </g>
    }
    if marked is some(at) {
      x = x_of(at, @step)
      <line class="mark" x1={x} x2={x} y1={top - 8.0} y2={bottom + 9.0}/>
    }
    if featured is some((seat, from)) {
      <g class="featured seat-{seat}">
        <polyline points={points(beats, seat, from, @step)}/>
        for i in [from, beats.size - 1] {
          <circle cx={x_of(i, @step)} cy={y_of(beats[i].chances[seat].millionths())} r="5.5"/>
        }
      </g>
    }
  </svg>
}

// A toss is marked by its letter, and a card by a little card in its player's color.
view Tick(beat: Beat, x: F64, has_room: Bool) {
  match beat.event {
    some(:toss(side)) => if has_room {
      <text class="toss" x={x} y={bottom + 19.0}>{side.letter}</text>
    }
    some(:card(play)) => {
      <rect
        class="played seat-{play.by}"
        x={x - 4.5}
        y={bottom + 12.0}
        width="9"
        height="13"
        rx="2"
      />
    }
    none => {}
  }
}

fn x_of(beat: Int, step: F64) -> F64 { left + F64(beat) * step }

fn y_of(chance: Millionths) -> F64 { bottom - (bottom - top) * F64(chance) / F64(certain) }

fn points(beats: [Beat], seat: Int, from: Int, step: F64) -> Text {
  List
    .filled_by(beats.size - from, i => {
      y = y_of(beats[from + i].chances[seat].millionths())
      "{x_of(from + i, step).to_fixed(1)},{y.to_fixed(1)}"
    })
    .join(" ")
}
