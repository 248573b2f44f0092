// The people and things that furnish a terminal. Each stands on the point that it's given.

const coats: List<Literal> = [
  "#7d8fc4", "#d98f84", "#6fae9f", "#d9b36a", "#a88bc0", "#8a97ab", "#5f9ec9",
]

const skins: List<Literal> = ["#f0c5a0", "#a9714b", "#dba57a", "#6f4630", "#f6d6bd"]
const hairs: List<Literal> = ["#3b2b2b", "#c9933f", "#d8d8dc", "#7a3f2a"]

const cases: List<Literal> = [
  "#e2665a", "#4f9fd8", "#f0b840", "#58b394", "#9a77cf", "#e98bb0", "#a9805a",
]

// `seed` picks the colors and the height.
pub view Person(x: F64, y: F64, seed: Size) {
  <g transform="translate({x} {y}) scale({if seed % 3 == 0 { -1 } else { 1 }} {0.9 + F64(seed * 7 % 5) * 0.04})">
    <path
      d="M-10-60V-4h8M11-60V-4h8"
      fill="none"
      stroke="#4a5478"
      stroke-width="14"
      stroke-linejoin="round"
    />
    <path d="M-25-52V-108Q-25-134 0-134T25-108V-52Z" fill={coats[seed * 3 % coats.size]}/>
    <circle cy="-153" r="20" fill={skins[seed * 2 % skins.size]}/>
    <path
      d="M-20-146A21 21 0 1 1 19-162Q0-158-8-162Q-8-148-20-146Z"
      fill={hairs[seed % hairs.size]}
    />
    <circle cx="10" cy="-152" r="2.5" fill="#1c2444"/>
    if seed % 2 == 0 {
      <path d="M8-70v-12h16v12" fill="none" stroke="#4a5478" stroke-width="3"/>
      <rect y="-70" width="34" height="38" rx="4" fill={cases[seed % cases.size]}/>
    }
  </g>
}

pub view Suitcase(x: F64, y: F64, width: F64, height: F64, seed: Size) {
  <g transform="translate({x} {y - height})" stroke="#1c2444" stroke-width="4">
    <rect width={width} height={height} rx="12" fill={cases[seed * 3 % cases.size]}/>
    <path d="M36 0v{height}M{width - 36.0} 0v{height}" stroke-opacity="0.3" stroke-width="10"/>
    <rect x={width / 2.0 - 22.0} y={height / 2.0 - 7.0} width="44" height="14" rx="7" fill="none"/>
  </g>
}

pub view Plant(x: F64, y: F64) {
  <g transform="translate({x} {y})">
    <path
      d="M0-60Q-80-90-78-170Q-20-140 0-70Q-40-170 0-235Q40-170 0-70Q20-140 78-170Q80-90 0-60Z"
      fill="#63b08a"
    />
    <path d="M-36-70H36L26 0H-26Z" fill="#dd9a78"/>
  </g>
}

pub view Seats(x: F64, y: F64) {
  <g transform="translate({x} {y})">
    <path d="M0-42H290M30-42V0M260-42V0" stroke="#8a97ab" stroke-width="10"/>
    for seat in 0..4 {
      <rect x={seat * 74} y="-108" width="66" height="66" rx="14" fill="#7fa8d6"/>
    }
  </g>
}

// A sign that hangs from the ceiling, with the middle of its lower edge at the point.
pub view Sign(x: F64, y: F64, text: Str) {
  live half = 50.0 + 13.0 * F64(text.char_count())

  <g transform="translate({x} {y})">
    <path d="M{30.0 - @half} -80v-3000M{@half - 30.0} -80v-3000" stroke="#8a97ab" stroke-width="4"/>
    <rect
      x={-@half}
      y="-80"
      width={2.0 * @half}
      height="80"
      rx="10"
      fill="#ffd23f"
      stroke="#1c2444"
      stroke-width="5"
    />
    <text y="-25" text-anchor="middle" font-size="42" font-weight="800" fill="#1c2444">{text}</text>
  </g>
}
