// What stands in each kind of stretch, measured from the stretch's start.
import ../terminal { Kind }
import ./props { Person, Plant, Seats, Sign, Suitcase }

// What she passes in front of.
pub view Behind(kind: Kind, name: Str) {
  live end_y = -kind.rise

  match kind {
    :check_in => <CheckIn/>
    :corridor => <Corridor y={@end_y}/>
    :escalator | :walkway => <Handrail kind={kind}/>
    :elevator => <rect
      x={terminal.elevator_start}
      y={@end_y - 330.0}
      width={terminal.elevator_end - terminal.elevator_start}
      height={kind.rise + 330.0}
      rx="20"
      fill="#bfe6ee"
      fill-opacity="0.7"
      stroke="#8a97ab"
      stroke-width="12"
    />
    :luggage => {
      <Person x={330.0} y={0.0} seed={3}/> <Plant x={1200.0} y={0.0}/> <Person
        x={2480.0}
        y={0.0}
        seed={9}
      />
    }
    :stairs => <Shops y={@end_y}/>
    :security | :gate => {
      <Seats x={250.0} y={0.0}/> <Person x={760.0} y={0.0} seed={15}/>
    }
  }
  if kind != :check_in { <Sign x={300.0} y={-400.0} text={name}/> }
}

// What covers her, or the floor.
pub view InFront(kind: Kind, clock: F64) {
  match kind {
    :escalator | :walkway => <path
      class="belt"
      class.backward={kind.belt < 0.0}
      d="M{terminal.belt_start} 16L{terminal.belt_end} {16.0 - kind.rise}"
      stroke="#ffd23f"
      stroke-width="16"
      stroke-dasharray="14 36"
    />
    :elevator => <Piston rise={kind.rise} level={terminal.elevator_level(clock)}/>
    :luggage => <Heaps/>
    :stairs => <Crowd y={-kind.rise} offset={60.0} gap={170.0}/>
    else => {}
  }
}

view CheckIn() {
  <Person x={210.0} y={0.0} seed={1}/>
  <rect x="60" y="-105" width="320" height="105" rx="10" fill="#e2665a"/>
  <rect x="45" y="-115" width="350" height="18" rx="9" fill="#fdfaf3"/>
  <Sign x={230.0} y={-260.0} text="Bags cost extra"/>
  <Suitcase x={-170.0} y={0.0} width={190.0} height={60.0} seed={2}/>
  <Plant x={1200.0} y={0.0}/>
}

view Corridor(y: F64) {
  for bay in 0..4 {
    x = 2000.0 + F64(bay) * 800.0
    <Seats x={x} y={y}/>
    if bay % 2 == 0 {
      <Plant x={x + 480.0} y={y}/>
    } else {
      <Person x={x + 480.0} y={y} seed={bay * 3}/>
    }
    <path
      d="M{x + 620.0} {y}l26-85 26 85m-42-30h32"
      fill="#ffd23f"
      stroke="#c99a12"
      stroke-width="6"
      stroke-linejoin="round"
    />
  }
}

view Handrail(kind: Kind) {
  live rail =
    "M{terminal.belt_start} 0q-70-60 0-120L{terminal.belt_end} {-kind.rise - 120.0}q70 60 0 120"

  if kind == :walkway {
    <rect
      x={terminal.belt_start}
      y="-620"
      width={terminal.belt_end - terminal.belt_start}
      height="620"
      fill="#8fdcff"
      opacity="0.3"
    />
    for gust in 0..7 {
      <path
        class="gust downward"
        d="M{terminal.belt_start + 100.0 + F64(gust) * 200.0} -150v-460"
        stroke="#fff"
        stroke-width="8"
        stroke-linecap="round"
        stroke-dasharray="50 100"
      />
    }
    <rect
      x={terminal.belt_start}
      y="-680"
      width={terminal.belt_end - terminal.belt_start}
      height="60"
      rx="20"
      fill="#8a97ab"
    />
  }
  <path d={@rail} fill="#bfe6ee" fill-opacity="0.7" stroke="#4a5478" stroke-width="14"/>
}

view Piston(rise: F64, level: F64) {
  live width = terminal.elevator_end - terminal.elevator_start

  <rect x={terminal.elevator_end} y={-rise} width="34" height={rise} fill="#c9564d"/>
  <rect
    x={terminal.elevator_start}
    y={-rise * level}
    width={@width}
    height={rise * level + 40.0}
    fill="#8a97ab"
  />
  <path
    d="M{terminal.elevator_start} {14.0 - rise * level}h{@width}"
    stroke="#ffd23f"
    stroke-width="28"
    stroke-dasharray="40 20"
  />
}

view Heaps() {
  for i, pile in terminal.piles key i {
    for level in 0..(pile.height / terminal.suitcase_height).to_int_clamped(0, 20) {
      <Suitcase
        x={pile.x}
        y={-F64(level) * terminal.suitcase_height}
        width={pile.width}
        height={terminal.suitcase_height}
        seed={i * 2 + level}
      />
    }
  }
}

view Shops(y: F64) {
  for i, word in ["SALE", "GIFTS", "SNACKS", "2 FOR 3"] key i {
    <g transform="translate({terminal.crowd_start + F64(i) * 710.0} {y})">
      <rect y="-330" width="660" height="330" fill="#fbe9c6"/>
      <rect y="-350" width="660" height="90" rx="12" fill="hsl({i * 85} 48% 66%)"/>
      <text x="330" y="-286" text-anchor="middle" font-size="52" font-weight="800" fill="#fff">
        {word}
      </text>
    </g>
  }
  for i, span in terminal.updrafts key i { <Updraft from={span.0} to={span.1} floor={y}/> }
  <Crowd y={y} offset={0.0} gap={95.0}/>
}

view Updraft(from: F64, to: F64, floor: F64) {
  <rect
    x={from}
    y="-100"
    width={to - from}
    height={floor + 100.0}
    rx="40"
    fill="#bfe6ee"
    opacity="0.35"
  />
  for gust in 0..((to - from) / 100.0).to_int_clamped(0, 20) {
    <path
      class="gust"
      d="M{from + 50.0 + F64(gust) * 100.0} {floor - F64(gust % 3) * 50.0}V-100"
      stroke="#fff"
      stroke-width="10"
      stroke-linecap="round"
      stroke-dasharray="50 100"
    />
  }
}

view Crowd(y: F64, offset: F64, gap: F64) {
  for i in 0..((terminal.crowd_end - terminal.crowd_start) / gap).to_int_clamped(0, 99) {
    <Person x={terminal.crowd_start + offset + F64(i) * gap} y={y} seed={i + i / 4}/>
  }
}
