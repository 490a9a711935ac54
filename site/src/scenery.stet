// The parts of a chart's picture that the small charts and the large one share.
import ./grid { Area, Square, column_of, everywhere, row_of, side }

// A square's width, in the units of the drawing.
pub const cell = 100
pub const chart_width = side * cell

pub fn center_x(square: Square) -> Int { column_of(square) * cell + cell / 2 }
pub fn center_y(square: Square) -> Int { row_of(square) * cell + cell / 2 }

// The filters that turn blocks of squares into coasts and clouds. The page draws them once.
pub view Filters() {
  <svg class="filters" aria-hidden="true">
    <filter
      id="billow"
      filterUnits="userSpaceOnUse"
      x="-60"
      y="-60"
      width="720"
      height="720"
      color-interpolation-filters="sRGB"
    >
      <feTurbulence
        type="fractalNoise"
        baseFrequency="0.022"
        numOctaves="3"
        seed="7"
        result="noise"
      />
      <feDisplacementMap
        in="SourceGraphic"
        in2="noise"
        scale="38"
        xChannelSelector="R"
        yChannelSelector="G"
      />
      <feGaussianBlur stdDeviation="7" result="bank"/>
      <feGaussianBlur stdDeviation="20" result="wisps"/>
      // The same noise shades the inside of the bank.
      <feColorMatrix in="noise" values="0 0 0 0 0.6  0 0 0 0 0.7  0 0 0 0 0.79  0 0 1.5 0 -0.5"/>
      <feComposite in2="bank" operator="atop" result="shaded"/>
      <feMerge><feMergeNode in="wisps"/><feMergeNode in="shaded"/></feMerge>
    </filter>
    <filter
      id="coast"
      filterUnits="userSpaceOnUse"
      x="-90"
      y="-90"
      width="780"
      height="780"
      color-interpolation-filters="sRGB"
    >
      <feTurbulence
        type="fractalNoise"
        baseFrequency="0.016"
        numOctaves="3"
        seed="3"
        result="noise"
      />
      <feDisplacementMap
        in="SourceGraphic"
        in2="noise"
        scale="56"
        xChannelSelector="R"
        yChannelSelector="G"
      />
      <feGaussianBlur stdDeviation="11" result="soft"/>
      <feColorMatrix
        in="soft"
        values="0 0 0 0 0.16  0 0 0 0 0.38  0 0 0 0 0.47  0 0 0 14 -0.6"
        result="shallows"
      />
      <feColorMatrix
        in="soft"
        values="0 0 0 0 0.66  0 0 0 0 0.62  0 0 0 0 0.44  0 0 0 30 -15"
        result="sand"
      />
      <feColorMatrix
        in="soft"
        values="0 0 0 0 0.24  0 0 0 0 0.36  0 0 0 0 0.28  0 0 0 30 -20"
        result="turf"
      />
      <feMerge>
        <feMergeNode in="shallows"/><feMergeNode in="sand"/><feMergeNode in="turf"/>
      </feMerge>
    </filter>
  </svg>
}

// The sea and the land. They have a picture of their own, so they aren't redrawn as the fog moves.
pub view Coast(land: Area) {
  <svg class="layer sea" viewBox="0 0 {chart_width} {chart_width}" aria-hidden="true">
    <g filter="url(#coast)">
      for square in land.squares() {
        (left, right) = land_span(column_of(square))
        (top, bottom) = land_span(row_of(square))
        <rect class="land" x={left} y={top} width={right - left} height={bottom - top}/>
      }
    </g>
  </svg>
}

// Land on the edge of a chart runs on past it, and elsewhere it stops a little short of its square.
fn land_span(line: Int) -> (Int, Int) {
  (
    if line == 0 { -cell } else { line * cell + 2 },
    if line == side - 1 { chart_width + cell } else { (line + 1) * cell - 2 },
  )
}

// The fog lies thin over all of `bank`, and thick where a boat could still be hiding.
pub view Fog(bank: Area, thick: Area) {
  <svg class="layer" viewBox="0 0 {chart_width} {chart_width}" aria-hidden="true">
    <g filter="url(#billow)">
      for square in everywhere.squares() {
        <rect
          class="puff"
          class.thin={bank.has(square)}
          class.thick={thick.has(square)}
          data-square={grid.name_of(square)}
          x={center_x(square) - 56}
          y={center_y(square) - 56}
          width="112"
          height="112"
          rx="30"
        />
      }
    </g>
    for line in 1..side {
      <path class="rule" d="M{line * cell} 0V{chart_width}M0 {line * cell}H{chart_width}"/>
    }
  </svg>
}
