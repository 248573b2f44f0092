// The view through the terminal's windows. Things slide past more slowly the further off they are.
import ../airports { Airport }
import ../booking { Booking }
import ../flights { Flight }
import ../vector { Vector }
import ./skyline { Skyline }

table sky(flight: Flight) -> (Literal, Literal, Literal) {
  :lisbon    => ("#6cc3ef", "#e3f5fb", "#a3cdb8")
  :reykjavik => ("#5f6fc0", "#d3e6f2", "#eef3fb")
  :singapore => ("#ee8f94", "#ffe9b8", "#86bb9a")
}

table sky_over(airport: Airport) -> (Literal, Literal, Literal) {
  :dublin => ("#8ea7bd", "#e6efee", "#62b06f")
  :cairo  => ("#f2b45a", "#fff1c9", "#e6bf78")
  :mumbai => ("#3f9fa8", "#ffe0b3", "#4f9fc4")
  :tokyo  => ("#9a8fdc", "#ffe1ec", "#8f9ccb")
  :lima   => ("#3f8fe0", "#d9f0ff", "#b98a68")
}

// The paint on the wall under the windows, and on its seams.
table wall(airport: Airport?) -> (Literal, Literal) {
  none          => ("#f1e8d8", "#e5d9c4")
  some(:dublin) => ("#cfe6cf", "#b4d4b6")
  some(:cairo)  => ("#f3dcae", "#e3c48a")
  some(:mumbai) => ("#fbd0ae", "#f0b587")
  some(:tokyo)  => ("#f8e0e8", "#e9c3d1")
  some(:lima)   => ("#c9e6e6", "#a9d2d4")
}

pub view Backdrop(booking: Booking, camera: Vector) {
  live airport: Airport? = if booking is :connecting(connection) {
    connection.airport
  } else {
    none
  }

  live paint = wall(@airport)
  live colors = match booking {
    :single(flight) => sky(flight)
    :connecting(connection) => sky_over(connection.airport)
  }

  <linearGradient id="sky" gradientUnits="userSpaceOnUse" x2="0" y1="-900" y2="-200">
    <stop stop-color={@colors.0}/>
    <stop offset="1" stop-color={@colors.1}/>
  </linearGradient>
  <g transform="translate(0 {-camera.y * 0.07 - 40.0})">
    <rect x="-3000" y="-3000" width="6000" height="3000" fill="url(#sky)"/>
    <Tiled shift={camera.x * 0.05} period={2000.0}>
      <path
        d="M-1-190V-230Q250-370 520-250Q700-300 900-240Q1300-400 1700-250Q1850-270 2001-230V-190Z"
        fill={@colors.2}
      />
      <Cloud x={200.0} y={-560.0}/>
      <Cloud x={900.0} y={-440.0}/>
      <Cloud x={1500.0} y={-640.0}/>
    </Tiled>
    if @airport is some(airport) {
      <Tiled shift={camera.x * 0.05} period={2000.0}>
        <g transform="translate(0 -192)"><Skyline airport={airport}/></g>
      </Tiled>
    }
    <rect x="-3000" y="-195" width="6000" height="200" fill="#aab4c8"/>
    <Tiled shift={camera.x * 0.16} period={2000.0}>
      <path d="M0-125H2000" stroke="#fff" stroke-width="5" stroke-dasharray="60 40"/>
      <g transform="translate(700 -195)"><Airliner/></g>
      <path d="M1680-170l8-200h-26l-10-50h96l-10 50h-26l8 200Z" fill="#e8edf7"/>
      <path d="M1660-408h80l-5 24h-70Z" fill="#7f93bd"/>
    </Tiled>
    <rect x="-3000" y="-3000" width="6000" height="3000" fill="#fff" opacity="0.2"/>
    <rect x="-3000" y="-70" width="6000" height="3000" fill={@paint.0}/>
    <Tiled shift={camera.x * 0.5} period={2000.0}>
      <path
        d="M0-70H2001M0-520H2001M0-970H2001M0-3000V-70M500-3000V-70M1000-3000V-70M1500-3000V-70"
        stroke="#fdfaf3"
        stroke-width="16"
      />
      <path
        d="M0-60V2000M500-60V2000M1000-60V2000M1500-60V2000M0 200H2001"
        stroke={@paint.1}
        stroke-width="6"
      />
    </Tiled>
  </g>
}

view Tiled(shift: F64, period: F64, children: view()) {
  <g transform="translate({-shift.floor_mod(period)} 0)">
    for copy_number in -1..=2 {
      <g transform="translate({F64(copy_number) * period} 0)">children()</g>
    }
  </g>
}

view Cloud(x: F64, y: F64) {
  <path
    d="M{x} {y}a40 40 0 0 1 30-66a58 58 0 0 1 108-14a44 44 0 0 1 66 30a26 26 0 0 1 0 50Z"
    fill="#fff"
    opacity="0.85"
  />
}

pub view Airliner() {
  <path d="M-230-18-262-120H-222L-150-30Z" fill="#f08a7a"/>
  <path d="M-250-32H170Q235-30 258 8Q255 30 190 30H-130Q-210 20-250-32Z" fill="#fff"/>
  <path
    d="M-120-8H170"
    stroke="#8fa3c9"
    stroke-width="10"
    stroke-dasharray="0 22"
    stroke-linecap="round"
  />
  <path d="M202-18h20l16 14h-36Z" fill="#8fa3c9"/>
  <path d="M60 12H-20L-90 50H-55Z" fill="#d5dcec"/>
  <rect x="-5" y="26" width="62" height="26" rx="12" fill="#f08a7a"/>
}
