// A close view of a falcon from above, flying up the page, which shows where her head and her two
// bands of sight point.
import ./rules/sight { band_angle, band_half_width }
import ./rules/vector { toward }

const band_length = 96.0
const scrap_distance = 82.0

// `head` and `bearing` are in degrees to the right of her course. `bearing` is the marker's.
pub view Portrait(head: Int, bearing: F64, has_scrap: Bool, ...svg) {
  scrap = toward(bearing - 90.0) * scrap_distance

  <svg
    class="portrait"
    class.has-scrap={has_scrap}
    class.head-turned={head != 0}
    viewBox="-100 -102 200 164"
    aria-hidden="true"
    ...
  >
    <path class="course" d="M 0 -20 V -98 m -4 6 l 4 -6 l 4 6"/>
    <path
      class="wings"
      d="M 0 8 C 22 4 46 12 54 60 C 40 44 30 42 16 46 L 10 62 H -10 L -16 46 C -30 42 -40 44 -54 60 C -46 12 -22 4 0 8"
    />
    <path class="back" d="M -10 2 C -18 20 -12 44 0 62 C 12 44 18 20 10 2 Z"/>
    <g class="head" transform="rotate({head})">
      for side in [-1, 1] {
        middle = F64(side) * band_angle
        <polygon
          class="band"
          class.holding={(bearing - F64(head) - middle).abs() <= band_half_width}
          points={band_outline(middle)}
        />
      }
      <path class="beak" d="M -4.5 -10 Q -3 -18 0 -22 Q 3 -18 4.5 -10 Z"/>
      <ellipse class="crown" rx="11.5" ry="13"/>
      <path class="eyes" d="M -4.5 -6 Q -7 -4 -7.5 0 M 4.5 -6 Q 7 -4 7.5 0"/>
    </g>
    <circle class="scrap" cx={scrap.x} cy={scrap.y} r="5"/>
  </svg>
}

fn band_outline(middle: F64) -> Text {
  corners = [-band_half_width, 0.0, band_half_width].map(edge => {
    corner = toward(middle + edge - 90.0) * band_length
    "{corner.x.to_fixed(1)},{corner.y.to_fixed(1)}"
  })

  "0,0 {corners.join(" ")}"
}
