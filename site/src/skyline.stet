// The town as the clerk sees it from the window. The mist over it thins as the charts are cleared.

// Each house's left edge, width and height.
const houses: List<(Int, Int, Int)> = [
  (8, 34, 30), (42, 26, 44), (68, 40, 26), (108, 16, 66), (124, 44, 34), (168, 28, 24),
  (196, 36, 18),
]

const quay = 104

pub view Skyline(mist: F64) {
  <svg viewBox="0 0 560 130" preserveAspectRatio="xMidYMax slice" aria-hidden="true">
    <linearGradient id="beam" x1="1" x2="0">
      <stop offset="0" stop-color="#ffc453" stop-opacity="0.55"/>
      <stop offset="1" stop-color="#ffc453" stop-opacity="0"/>
    </linearGradient>
    <radialGradient id="wisp">
      <stop offset="0" stop-color="#c5d6e0" stop-opacity="0.5"/>
      <stop offset="1" stop-color="#c5d6e0" stop-opacity="0"/>
    </radialGradient>
    <rect class="water" y="110" width="560" height="20"/>
    <path d="M500 38L220 10V70Z" fill="url(#beam)"/>
    for at, (left, width, height) in houses key at {
      <path class="stone" d="M{left} {quay}v-{height}l{width / 2} -13l{width / 2} 13v{height}Z"/>
      if at % 2 == 1 or at == 4 {
        <rect class="lit" x={left + width / 2 - 2} y={quay - height + 4} width="4" height="6"/>
      }
    }
    <path class="stone" d="M0 {quay}H270v5h-6v9h-4v-9h-14v9h-4v-9H230v9H0Z"/>
    <path
      class="stone"
      d="M440 118q14 -18 36 -18h12l6 -54h-4v-3h4v-11l6 -8l6 8v11h4v3h-4l6 54q30 0 48 18Z"
    />
    <rect class="lit" x="496" y="34" width="8" height="8"/>
    <g class="mist" style.opacity={mist} fill="url(#wisp)">
      <ellipse cx="130" cy="96" rx="210" ry="34"/>
      <ellipse cx="330" cy="102" rx="190" ry="42"/>
      <ellipse cx="480" cy="90" rx="170" ry="28"/>
    </g>
  </svg>
}
