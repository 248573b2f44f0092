// The picture that's taken at her seat, whether or not she's in it.
import ../garments { Garment }
import ../outfit { width_of }
import ../pose { Pose }
import ./bundle { Weaves }
import ./props { Person }
import ./traveler { Traveler }

// `worn` is none if she missed the plane.
pub view Photo(worn: List<Garment>?, label: Str) {
  live radius = F64(width_of(worn else [])) / 2.0

  <svg class="photo" viewBox="-200 -295 400 320" role="img" aria-label={label}>
    <Weaves/>
    <rect x="-200" y="-295" width="400" height="320" fill="#eef1f8"/>
    <path d="M-200-295H200v40Q0-240-200-255Z" fill="#d5dcec"/>
    for x in [-130, 0, 130] {
      <g transform="translate({x} 0)">
        <rect
          x="-32"
          y="-232"
          width="64"
          height="84"
          rx="30"
          fill="#8fd0f0"
          stroke="#fff"
          stroke-width="8"
        />
        <rect x="-54" y="-138" width="108" height="140" rx="22" fill="#5f7fc9"/>
        <rect x="-28" y="-138" width="56" height="30" rx="5" fill="#fdfaf3"/>
      </g>
    }
    <rect x="-200" width="400" height="25" fill="#4a5478"/>

    // The wider she is, the further her neighbors have to lean.
    for side in [-1, 1] {
      <g
        class="neighbor"
        transform="scale({side} 1) translate(-130 8) rotate({-max(@radius - 60.0, 0.0) * 0.3})"
      >
        <Person x={0.0} y={0.0} seed={if side < 0 { 1 } else { 7 }}/>
      </g>
    }
    if worn is some(layers) {
      <g class="seated" transform="translate(0 {10.0 - @radius})">
        <Traveler worn={layers} pose={Pose { mood: :delighted, flush: 0.2 }}/>
      </g>
    } else {
      <rect x="-44" y="-88" width="88" height="30" rx="4" fill="#ffd23f" transform="rotate(-5)"/>
      <text
        y="-67"
        text-anchor="middle"
        font-size="16"
        font-weight="800"
        fill="#1c2444"
        transform="rotate(-5)"
      >
        "NO SHOW"
      </text>
    }
  </svg>
}
