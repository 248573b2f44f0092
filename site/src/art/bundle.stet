// The ball of clothes as the outermost garment covers it, drawn with a radius of 100.
import ../garments { Cut, Fabric, Garment }

// A picture with a Bundle in it needs these once.
pub view Weaves() {
  <defs>
    <pattern id="knit" width="16" height="13" patternUnits="userSpaceOnUse">
      <path
        d="M2 2l6 8 6-8"
        fill="none"
        stroke="#000"
        stroke-opacity="0.16"
        stroke-width="2.6"
        stroke-linecap="round"
      />
    </pattern>
    <pattern id="dots" width="34" height="34" patternUnits="userSpaceOnUse">
      <circle cx="8" cy="8" r="3.6" fill="#fff" opacity="0.7"/>
      <circle cx="25" cy="25" r="3.6" fill="#fff" opacity="0.7"/>
    </pattern>
    <pattern id="stripes" width="40" height="28" patternUnits="userSpaceOnUse">
      <rect width="40" height="9" fill="#1c2444" opacity="0.1"/>
    </pattern>
  </defs>
}

table seams(cut: Cut) -> Str {
  :coat     => "M6-60Q16 20 4 99M-62 34l32 8M36 42l32-8"
  :sweater  => "M-72 69Q0 96 72 69M-50 77v9M-25 82v14M0 83v16M25 82v14M50 77v9"
  :shirt    => "M30-20h30v26l-15 7-15-7ZM-78 62Q0 88 78 62"
  :vest     => "M4-60Q10 20 3 99M-66-74Q-50-20-98 16M66-74Q50-20 98 16"
  :poncho   => "M-98 14 0 84 98 14M-99-6 0 62 99-6"
  :skirt    => "M-92-38Q0-6 92-38M-96-26Q0 6 96-26"
  :dress    => "M-97-22Q0 10 97-22M0-6l-22-14v28L22-20v28Z"
  :trousers => "M-92-38Q0-6 92-38M-96-26Q0 6 96-26M0-8V38l-14 61M0 38l14 61"
  :scarf    => "M-88-46Q0 0 100-4M-100-4Q0 44 90 42M-90 44Q-20 84 56 82"
}

pub view Bundle(garment: Garment, billow: F64, tuck: F64) {
  <g
    class="bundle"
    stroke="#1c2444"
    stroke-width="3"
    stroke-linejoin="round"
    stroke-linecap="round"
  >
    <circle r="100" fill={garment.color}/>
    <g fill="none" stroke="none"><Weave fabric={garment.fabric}/></g>
    <path d="M-96 28A100 100 0 0 0 96 28Q0 118-96 28Z" fill="#1c2444" opacity="0.14" stroke="none"/>
    if garment.fabric == :floaty {
      <Hem color={garment.color} billow={billow} tuck={tuck}/>
    }
    <path d={seams(garment.cut)} fill="none" stroke-opacity="0.45"/>
    if garment.cut == :coat {
      for y in [-22, 10, 42, 72] {
        <circle cx="-4" cy={y} r="4.5" fill="#fffaf0" stroke-width="2"/>
      }
    }
  </g>
}

view Weave(fabric: Fabric) {
  match fabric {
    :slick => <path
      d="M-80-18A82 82 0 0 1-50-65M-82 4v4M76 30A82 82 0 0 1 60 56"
      stroke="#fff"
      stroke-opacity="0.8"
      stroke-width="10"
    />
    :wool => {
      <circle r="99" fill="url(#knit)"/>
      <path
        d="M-94-4l14 16 16-14 16 18 16-16 16 18 16-17 16 17 16-18 16 16 16-18 16 14 14-16"
        stroke="#fffaf0"
        stroke-width="7"
      />
      <circle r="101" stroke="#1c2444" stroke-width="5" stroke-dasharray="0 9"/>
    }
    :padded => {
      <path
        d="M-70-52Q0-24 70-52M-86-14Q0 16 86-14M-84 24Q0 54 84 24M-62 60Q0 82 62 60"
        stroke="#fff"
        stroke-opacity="0.22"
        stroke-width="15"
      />
      <path
        d="M-94-34Q0 0 94-34M-100 4Q0 38 100 4M-90 44Q0 74 90 44M-60 80Q0 94 60 80"
        stroke="#1c2444"
        stroke-opacity="0.4"
      />
    }
    :floaty => <circle r="99" fill="url(#dots)"/>
    :cotton => <circle r="99" fill="url(#stripes)"/>
  }
}

// A ruffle that hangs round her, opens like a parasol as it fills, and is gathered in as she tucks.
view Hem(color: Literal, billow: F64, tuck: F64) {
  live reach = 100.0 + 72.0 * billow - 28.0 * tuck
  live edge = 70.0 - 14.0 * billow
  live scallop = " q{-@reach / 6.0} 26 {-@reach / 3.0} 0"

  <path
    d="M-96-26Q0 6 96-26Q{@reach} -12 {@reach} {@edge}{@scallop.repeat(6)}Q{-@reach} -12-96-26Z"
    fill={color}
  />
  for pleat in -2..=2 {
    <path d="M{F64(pleat) * 33.0} -6L{F64(pleat) * @reach / 3.0} {@edge}" stroke-opacity="0.3"/>
  }
}
