// A doorway with its opening to scale, and a lamp that says whether she fits.
import ../terminal { Doorway }

pub view Arch(doorway: Doorway, fits: Bool) {
  <g
    class="arch"
    class.fits={fits}
    transform="translate({doorway.foot.x} {doorway.foot.y - F64(doorway.opening)})"
  >
    <rect
      x="-12"
      width="72"
      height={doorway.opening}
      fill={if fits { "#5fe0a0" } else { "#ff6b5e" }}
      opacity="0.4"
    />
    <rect x="-12" y="-3000" width="72" height="3000" fill="#4a5478"/>
    <path d="M-12-12h72" stroke="#ffd23f" stroke-width="24" stroke-dasharray="14.4"/>
    <rect
      x="-86"
      y="-190"
      width="220"
      height="84"
      rx="14"
      fill="#1c2444"
      stroke={if fits { "#5fe0a0" } else { "#ff6b5e" }}
      stroke-width="10"
    />
    <text x="24" y="-131" text-anchor="middle" font-size="48" font-weight="800" fill="#fff">
      "{doorway.opening} cm"
    </text>
  </g>
}

// The plane, cut open, just behind the last doorway.
pub view Cabin(doorway: Doorway) {
  <g transform="translate({doorway.foot.x} {doorway.foot.y})">
    <path d="M40 0V-480H3000V0Z" fill="#fdfdff" stroke="#8a97ab" stroke-width="10"/>
    <path d="M45-410H3000" stroke="#f08a7a" stroke-width="50"/>
    for row in 0..12 {
      <g transform="translate({420 + row * 200} 0)">
        <rect
          y="-280"
          width="70"
          height="100"
          rx="34"
          fill="#8fd0f0"
          stroke="#d5dcec"
          stroke-width="10"
        />
        <path
          d="M100-165 85-55H10M55-55V0"
          fill="none"
          stroke="#5f7fc9"
          stroke-width="30"
          stroke-linecap="round"
          stroke-linejoin="round"
        />
      </g>
    }
  </g>
}
