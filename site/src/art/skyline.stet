// What each of a tour's cities is known for. It's 2,000 wide, and stands on y = 0.
import ../airports { Airport }

pub view Skyline(airport: Airport) {
  <g class="skyline skyline-{airport.name}">
    match airport {
      :dublin => <Dublin/>
      :cairo => <Cairo/>
      :mumbai => <Mumbai/>
      :tokyo => <Tokyo/>
      :lima => <Lima/>
    }
  </g>
}

const brights: List<Literal> = ["#e8605a", "#f5a742", "#f7e05c", "#5cc07a", "#5b8fe0"]

// A rainbow, a terrace with painted doors, and the striped chimneys at Poolbeg.
view Dublin() {
  for i, color in brights key i {
    radius = 430 - 16 * i
    <path
      d="M{330 - radius} 0a{radius} {radius} 0 0 1 {2 * radius} 0"
      fill="none"
      stroke={color}
      stroke-width="17"
      opacity="0.6"
    />
  }
  for x in [480, 560] {
    <path d="M{x} 0v-310" stroke="#f6f3ee" stroke-width="24"/>
    <path d="M{x} -310v200" stroke="#d8493f" stroke-width="24" stroke-dasharray="40"/>
  }
  for x in [-80, 1150] {
    for i, door in brights key i {
      <g transform="translate({x + 92 * i} 0)">
        <path
          d="M0 0v-160h10v-20h22v20h58V0Z"
          fill={if i % 2 == 0 { "#b5684f" } else { "#9c5a48" }}
        />
        <path d="M14-128h66M14-86h66" stroke="#f6f3ee" stroke-width="26" stroke-dasharray="14 10"/>
        <path d="M31 0v-42a14 14 0 0 1 28 0V0Z" fill={door} stroke="#f6f3ee" stroke-width="4"/>
      </g>
    }
  }
}

// The pyramids, under a hot sun.
view Cairo() {
  <circle cx="520" cy="-380" r="70" fill="#fff8dc"/>
  for i, pyramid in [(-40, 0.7), (560, 0.55), (250, 1.0), (1450, 0.8)] key i {
    <g transform="translate({pyramid.0} 0) scale({pyramid.1})">
      <path d="M-270 0 0-320 270 0Z" fill="#e0a650"/>
      <path d="M-270 0 0-320-80 0Z" fill="#b97e3a"/>
    </g>
  }
  for x in [780, 860, 1100, 1720] { <Palm x={x}/> }
}

view Palm(x: Int) {
  <g transform="translate({x} 0)">
    <path d="M0 0q-8-80 14-150" fill="none" stroke="#8a6240" stroke-width="10"/>
    <path
      d="M14-150q-50-10-78 34q8-62 70-46q-24-30-56-26q48-26 66 24q24-46 66-20q-36-2-56 24q60-10 66 48q-28-44-78-38Z"
      fill="#3f8f5c"
    />
  </g>
}

// The Gateway of India, and the Sea Link's cables.
view Mumbai() {
  for x in [640, 1000] {
    for reach in [50, 100, 150] {
      <path
        d="M{x - reach} -50l{reach} -220 {reach} 220"
        fill="none"
        stroke="#fdfaf3"
        stroke-width="3"
      />
    }
    <path d="M{x} 0v-290M{x - 180} -50h360" stroke="#e8edf7" stroke-width="12"/>
  }
  <g transform="translate(220 0)">
    <path d="M-200 0v-160h110v-60H90v60h110V0Z" fill="#d39a55"/>
    <path
      d="M-48 0v-110q0-44 48-66q48 22 48 66V0ZM-170 0v-70q0-24 26-36q26 12 26 36V0ZM118 0v-70q0-24 26-36q26 12 26 36V0Z"
      fill="#7a5238"
    />
    <path d="M-208-146h118m180 0h118M-98-204H98" stroke="#a9713c" stroke-width="10"/>
    for x in [-98, 62] {
      <path d="M{x} 0v-258q0-24 18-38q18 14 18 38V0Z" fill="#e3b06b"/>
    }
  </g>
  for x in [-70, 1300, 1400, 1780] { <Palm x={x}/> }
}

// Mount Fuji, a pagoda and cherry trees.
view Tokyo() {
  <circle cx="-20" cy="-350" r="64" fill="#ef5a62"/>
  <path d="M-260 0Q60-130 180-340H280Q400-130 720 0Z" fill="#6674b5"/>
  <path
    d="M180-340H280Q308-292 344-248l-50-14-24 30-40-34-40 34-24-30-50 14Q152-292 180-340Z"
    fill="#fff"
  />
  for x in [600, 1400] {
    <path d="M{x} -240v-90" stroke="#c99a12" stroke-width="6"/>
    for story in 0..4 {
      <g transform="translate({x} {-story * (76 - 4 * story)}) scale({1.0 - 0.1 * F64(story)})">
        <rect x="-44" y="-56" width="88" height="56" fill="#d8493f"/>
        <path d="M-92-62q50 0 62-20H30q12 20 62 20l-14 16H-78Z" fill="#3d4668"/>
      </g>
    }
  }
  for x in [-120, 430, 820, 1050, 1650] {
    <path d="M{x} 0v-70" stroke="#7a5238" stroke-width="10"/>
    <path d="M{x - 46} -50a30 30 0 0 1 4-56a44 44 0 0 1 84 0a30 30 0 0 1 4 56Z" fill="#ffb3d4"/>
  }
}

// The Andes, a yellow church, and llamas.
view Lima() {
  for i, peak in [(-100, 1.0), (620, 1.1), (280, 1.25), (1050, 0.8), (1450, 1.0)] key i {
    <g transform="translate({peak.0} 0) scale({peak.1})">
      <path d="M-260 0-110-210-80-190 0-330 90-180 120-200 260 0Z" fill="#9a7468"/>
      <path d="M0-330 48-250 16-262-4-236-22-262-46-250Z" fill="#fff"/>
    </g>
  }
  <g transform="translate(180 0)">
    <path
      d="M-120 0v-190q0-34 30-50q30 16 30 50v60l60-36 60 36v-60q0-34 30-50q30 16 30 50V0Z"
      fill="#f5c542"
    />
    <path d="M-124-190h68m112 0h68M-124-116H124" stroke="#fdfaf3" stroke-width="8"/>
    <path
      d="M-24 0v-60a24 24 0 0 1 48 0V0ZM-100-134v-30a10 10 0 0 1 20 0v30ZM80-134v-30a10 10 0 0 1 20 0v30Z"
      fill="#7a5238"
    />
  </g>
  for x in [-130, 370, 1150, 1280] {
    <g transform="translate({x} 0)">
      <path d="M0 0v-66q0-14 16-14H58v-58l4-20 10 18 22 8v14H78V0H66v-38H14V0Z" fill="#fdf3e0"/>
      <path d="M18-66h34" stroke="#e0407b" stroke-width="30"/>
    </g>
  }
}
