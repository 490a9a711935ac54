// The parts of a chart's picture that the small charts and the large one share.
import ./grid { Area, Square, column_of, everywhere, row_of, side }

// A square's width, in the units of the drawing.
pub const cell = 100
pub const chart_width = side * cell

pub fn center_x(square: Square) -> Int { column_of(square) * cell + cell / 2 }
pub fn center_y(square: Square) -> Int { row_of(square) * cell + cell / 2 }

// What turns blocks of squares into clouds and coasts. The page draws this once.
pub view Stencils() {
  <svg class="stencils" aria-hidden="true">
    <radialGradient id="vapor">
      <stop offset="0" stop-color="#f1f5f6"/>
      <stop offset="0.5" stop-color="#e6edf0" stop-opacity="0.92"/>
      <stop offset="0.78" stop-color="#d3dfe6" stop-opacity="0.38"/>
      <stop offset="1" stop-color="#c5d6e0" stop-opacity="0"/>
    </radialGradient>
    // The fog is made of gradients, since a filter would be too slow to paint while it fades.
    <defs>
      <g id="puff" fill="url(#vapor)">
        <circle r="96" opacity="0.3"/>
        <circle cx="-26" cy="-24" r="50"/>
        <circle cx="27" cy="-28" r="44"/>
        <circle cx="25" cy="24" r="52"/>
        <circle cx="-28" cy="27" r="42"/>
        <circle cx="2" cy="-2" r="56"/>
      </g>
    </defs>
    <filter
      id="coast"
      filterUnits="userSpaceOnUse"
      x="-90"
      y="-90"
      width="780"
      height="780"
      color-interpolation-filters="sRGB"
    >
      <feTurbulence
        type="fractalNoise"
        baseFrequency="0.016"
        numOctaves="3"
        seed="3"
        result="noise"
      />
      <feDisplacementMap
        in="SourceGraphic"
        in2="noise"
        scale="56"
        xChannelSelector="R"
        yChannelSelector="G"
      />
      <feGaussianBlur stdDeviation="11" result="soft"/>
      <feColorMatrix
        in="soft"
        values="0 0 0 0 0.16  0 0 0 0 0.38  0 0 0 0 0.47  0 0 0 14 -0.6"
        result="shallows"
      />
      <feColorMatrix
        in="soft"
        values="0 0 0 0 0.66  0 0 0 0 0.62  0 0 0 0 0.44  0 0 0 30 -15"
        result="sand"
      />
      <feColorMatrix
        in="soft"
        values="0 0 0 0 0.24  0 0 0 0 0.36  0 0 0 0 0.28  0 0 0 30 -20"
        result="turf"
      />
      <feMerge>
        <feMergeNode in="shallows"/><feMergeNode in="sand"/><feMergeNode in="turf"/>
      </feMerge>
    </filter>
  </svg>
}

// The sea and the land. They have a picture of their own, so they aren't redrawn as the fog moves.
pub view Coast(land: Area) {
  <svg class="layer sea" viewBox="0 0 {chart_width} {chart_width}" aria-hidden="true">
    <g filter="url(#coast)">
      for square in land.squares() {
        (left, right) = land_span(column_of(square))
        (top, bottom) = land_span(row_of(square))
        <rect class="land" x={left} y={top} width={right - left} height={bottom - top}/>
      }
    </g>
  </svg>
}

// Land on the edge of a chart runs on past it, and elsewhere it stops a little short of its square.
fn land_span(line: Int) -> (Int, Int) {
  (
    if line == 0 { -cell } else { line * cell + 2 },
    if line == side - 1 { chart_width + cell } else { (line + 1) * cell - 2 },
  )
}

// The fog lies thin over all of `bank`, and thick where a boat could still be hiding. A trace
// more is left where only the pencil has cleared it.
pub view Fog(bank: Area, thick: Area, pencilled: Area) {
  <svg class="layer" viewBox="0 0 {chart_width} {chart_width}" aria-hidden="true">
    for square in everywhere.squares() {
      <use
        href="#puff"
        class="puff"
        class.thin={bank.has(square)}
        class.pencilled={pencilled.has(square)}
        class.thick={thick.has(square)}
        data-square={grid.name_of(square)}
        transform="translate({center_x(square)} {center_y(square)}) rotate({square * square / 3 % 4 * 90})"
      />
    }
    for line in 1..side {
      <path class="rule" d="M{line * cell} 0V{chart_width}M0 {line * cell}H{chart_width}"/>
    }
  </svg>
}
