// The village that the turbine powers. Its cottages light up from the nearest outward.
import ../rules/cottages { cottage_count }
import ../rules/vector { xy }
import ./landscape { village_hill }
import ./paths { pair, scatter }

const places: [F64; cottage_count] = [5.6, -6.4, 7.6, -8.3, 9.3, 11.9, -11.6, 13.7, 15.4, 18.0]

pub view Village(lit_count: Int) {
  for i, x in places key i {
    size = 0.05 + 0.03 * scatter(i, 10.0)
    <g
      class="cottage"
      class.lit={i < lit_count}
      transform="translate({pair(xy(x, village_hill(x) + 0.1 + 0.05 * max(x, 0.0) * scatter(i, 11.0)))}) scale({size})"
    >
      <circle class="halo" cy="-6" r="26" fill="url(#glow)"/>
      <path class="roof" d="M5 -14v-9h3v12Z"/>
      <path class="walls" d="M-10 1V-12L0 -20L10 -12V1Z"/>
      <path class="roof" d="M-13 -10L0 -23L13 -10L10.5 -9L0 -18.5L-10.5 -9Z"/>
      <path class="window" d="M-7 -9h5v5h-5ZM2 -9h5v5h-5ZM-1.5 -15h3v3h-3Z"/>
    </g>
  }
}
