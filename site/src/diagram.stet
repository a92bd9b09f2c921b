// The branching diagram of everyone's chances, which a person can follow further ahead.
import ./branches { Branch, grow }
import ./chance { percent }
import ./game { Game }
import ./intent { Scene }
import ./pattern { Side, spell }
import ./penny { Symbols }
import ./race { Field }
import ./ribbons { Band, Frame, Node, lay_out }
import ./screen
import ./words

pub view Diagram(game: Game, scene: Scene?) {
  <section class="diagram panel" aria-label="Everyone's chances">
    if scene is some(shown) and shown.has_odds() {
      <Future key={(game.round(), copy shown.race.flips)} game={game} scene={shown}/>
    } else {
      <p class="waiting">"Everyone's chances will branch out here, once there are two patterns."</p>
    }
  </section>
}

view Future(game: Game, scene: Scene) {
  // The branches that the person has followed lead nowhere once the patterns are different.
  var followed: (Field, List<Side>) = (scene.race.field, [])
  live ahead: List<Side> = if @followed.0 == scene.race.field { @followed.1 } else { [] }

  // A race that's over is shown as it stood before its last flip.
  live flips = scene.race.flips
  live last_flip = if scene.race.is_over { @flips.last() } else { none }
  live root = if scene.race.is_over { @flips[..@flips.size - 1].list() } else { @flips + @ahead }
  live frame = if screen.is_narrow { ribbons.narrow } else { ribbons.wide }
  live nodes = lay_out(grow(scene.race.field, @root, @frame.depth), @frame)
  live names = scene.seats.map(seat => game.players[seat].title())

  fn go_to(path: [Side]) {
    @followed = (scene.race.field, path)
    Window.focus("diagram-title")
  }

  <header>
    <h2 id="diagram-title" tabindex="-1">
      if scene.race.is_over {
        "The last flip"
      } else if @ahead.is_empty() and scene.is_trial {
        "With that card"
      } else if @ahead.is_empty() {
        "The next {@frame.depth} flips"
      } else {
        "Supposing " <Symbols sides={@ahead}/>
      }
    </h2>
    if not @ahead.is_empty() {
      <button class="small" on.click={go_to([])}>"Back to now"</button>
    } else if scene.is_provisional(game) {
      <p>"Among the patterns drafted so far."</p>
    } else if not scene.race.is_over {
      <p>"Thicker is likelier. Pick a branch to look further."</p>
    }
  </header>
  <svg viewBox="0 0 {@frame.width} {@frame.height}" role="group" aria-label="Branches">
    <g class="tree" key={@ahead}>
      for node in @nodes key node.branch.path {
        <Fork
          node={node}
          seats={scene.seats}
          names={@names}
          frame={@frame}
          is_missed={@last_flip is some(side) and node.branch.path.first() == side.opposite()}
          can_follow={
            not scene.race.is_over
              and not node.branch.path.is_empty()
              and node.branch.winners.is_empty()
          }
          on.follow={go_to(@ahead + node.branch.path)}
        />
      }
    </g>
  </svg>
}

view Fork(
  node: Node,
  seats: [Int],
  names: [Text],
  frame: Frame,
  is_missed: Bool,
  can_follow: Bool,
  on.follow,
) {
  live summary = words.branch_summary(node.branch, names)
  live is_root = node.branch.path.is_empty()

  <g class="fork" class.missed={is_missed} data-path={spell(node.branch.path)}>
    if not @is_root {
      for i, band in node.bands key i { <path class="ribbon seat-{seats[i]}" d={band.ribbon}/> }
    }
    <g
      class="node"
      role={if can_follow { "button" } else { "img" }}
      tabindex={if can_follow { some(0) } else { none }}
      aria-label={@summary}
      data-tip={@summary}
      on.click={if can_follow { on.follow() }}
      on.keydown.enter={if can_follow { on.follow() }}
      on.keydown.space.prevent={if can_follow { on.follow() }}
    >
      for i, band in node.bands key i {
        <Stripe node={node} band={band} seat={seats[i]} name={names[i]}/>
      }
      if node.branch.path.last() is some(side) {
        <g class="coin coin-{side.name}" transform="translate({node.left - 12.0} {node.middle})">
          <circle r="9.5"/>
          <text>{side.letter}</text>
        </g>
      }
      if not node.branch.winners.is_empty() or node.branch.path.size == frame.depth {
        <Ending node={node} seats={seats} names={names} width={frame.label_width}/>
      }
    </g>
  </g>
}

// A player's band in a node, with as much of a label as fits.
view Stripe(node: Node, band: Band, seat: Int, name: Str) {
  live center = node.left + node.width / 2.0
  live middle = band.top + band.height / 2.0
  live has_name = node.width > 80.0 and band.height > 36.0

  <g class="stripe seat-{seat}">
    <rect x={node.left} y={band.top} width={node.width} height={band.height}/>
    if @has_name {
      <Label left={node.left} middle={@middle - 9.0} width={node.width}>
        <div class="owner shrinks">{name}</div>
      </Label>
      <text class="share large" x={@center} y={@middle + 8.0}>{percent(band.chance)}</text>
    } else if node.width > 30.0 and band.height > 11.0 {
      <text class="share" x={@center} y={@middle}>{percent(band.chance)}</text>
    }
  </g>
}

// Where a branch ends, this names its winner, or else its favorite.
view Ending(node: Node, seats: [Int], names: [Text], width: F64) {
  live best = node.branch.chances.max() else 0
  live leader = node.branch.chances.find(@best) else 0
  live is_level = node.branch.chances.count(chance => chance == @best) > 1
  live is_won = not node.branch.winners.is_empty()

  <Label left={node.left + node.width} middle={node.middle} width={width}>
    <div class="ending seat-{seats[@leader]}" class.won={@is_won} class.level={@is_level}>
      match (@is_won, @is_level) {
        (true, true) => "★ Dead heat"
        (true, false) => <span class="shrinks">"★ {names[@leader]}"</span>
        (false, true) => "Level at {percent(@best)}"
        (false, false) => {
          <span class="shrinks">{names[@leader]}</span>
          " {percent(@best)}"
        }
      }
    </div>
  </Label>
}

// A name goes in HTML, which can shorten it to fit. SVG's text would run off the drawing.
view Label(left: F64, middle: F64, width: F64, children: view()) {
  <foreignObject x={left} y={middle - 9.0} width={width} height="18">children()</foreignObject>
}
