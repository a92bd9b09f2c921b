// The penny itself, and the small coins that stand for its sides.
import ./pattern { Side }

// `falling` is the side that it's spinning toward, if it's in the air.
pub view Penny(shown: Side, falling: Side?) {
  <div
    class="stage"
    role="img"
    aria-label={
      if falling is none { "The penny shows {shown.name}" } else { "The penny is in the air" }
    }
  >
    <div class="arc" class.in-air={falling is not none}>
      <div
        class="penny"
        class.shows-tails={shown == :tails}
        class.to-heads={falling == Side.heads}
        class.to-tails={falling == Side.tails}
      >
        <Face side={:heads} legend="VICTORIA · DEI · GRA · REGINA"><Queen/></Face>
        <Face side={:tails} legend="ONE · PENNY · 1897"><Shield/></Face>
      </div>
    </div>
  </div>
}

view Face(side: Side, legend: Str, children: view()) {
  <svg class="face face-{side.name}" viewBox="-100 -100 200 200" aria-hidden="true">
    <circle class="rim" r="97"/>
    <circle class="beads" r="91"/>
    <path id="legend-{side.name}" d="M -51 51 A 72 72 0 1 1 51 51" fill="none"/>
    <text><textPath href="#legend-{side.name}" startOffset="50%">{legend}</textPath></text>
    <g class="relief">children()</g>
  </svg>
}

view Queen() {
  <path d="M 0 -54 C -16 -56 -29 -48 -32 -36 C -33 -31 -34 -27 -32 -23 L -42 -6 C -43 -3 -38 -1 -34 0 C -34 3 -37 5 -36 7 L -32 9 L -35 12 C -34 15 -31 15 -32 19 C -34 27 -26 31 -16 28 C -12 29 -10 36 -12 44 C -14 52 -22 60 -27 67 C -8 74 18 64 36 56 C 24 46 17 30 20 14 C 25 10 28 6 30 2 C 42 10 55 0 53 -14 C 52 -25 42 -29 35 -25 C 32 -42 18 -53 0 -54 Z"/>
  <path
    class="engraved"
    d="M -29 -36 C -16 -34 -14 -16 2 -12 C 8 -14 10 -4 3 1 M -27 -19 q 5 -3 10 0 M -25 -15 q 3 2 6 0 M 35 -25 C 29 -18 28 -6 30 2 M 38 -18 q 10 3 7 14 M -16 28 q 12 -3 17 -14 M 10 -4 q 8 4 16 0"
  />
  for leaf in 0..5 {
    <ellipse rx="8" ry="3.2" transform="translate({leaf * 10 - 15} {leaf * 7 - 49}) rotate(12)"/>
    <ellipse rx="8" ry="3.2" transform="translate({leaf * 10 - 19} {leaf * 7 - 43}) rotate(62)"/>
  }
}

// Britannia's shield and trident, above the sea.
view Shield() {
  <path d="M -3 56 V -26 C -16 -27 -22 -32 -21 -48 L -25 -47 L -18 -59 L -12 -46 L -16 -47 C -16 -36 -12 -33 -3 -32 V -51 L -7 -50 L 0 -64 L 7 -50 L 3 -51 V -32 C 12 -33 16 -36 16 -47 L 12 -46 L 18 -59 L 25 -47 L 21 -48 C 22 -32 16 -27 3 -26 V 56 Z"/>
  <ellipse cy="16" rx="30" ry="34"/>
  <ellipse cy="16" rx="25" ry="29"/>
  <path class="engraved" d="M -18 -4 L 18 36 M 18 -4 L -18 36"/>
  <path d="M -4 -13 H 4 V 12 H 25 V 20 H 4 V 45 H -4 V 20 H -25 V 12 H -4 Z"/>
  <path
    class="engraved"
    d="M -42 60 q 7 -7 14 0 t 14 0 t 14 0 t 14 0 t 14 0 t 14 0 M -28 71 q 7 -7 14 0 t 14 0 t 14 0 t 14 0"
  />
}

pub view Symbol(side: Side, is_lit: Bool = false) {
  <span class="symbol symbol-{side.name}" class.lit={is_lit}>{side.letter}</span>
}

pub view Symbols(sides: [Side]) {
  <span class="symbols">
    for at, side in sides key at { <Symbol side={side}/> }
  </span>
}
