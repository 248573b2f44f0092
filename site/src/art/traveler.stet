// The traveler, in centimeters, with the center of her bulk at the origin.
import ../garments { Garment }
import ../outfit { width_of }
import ../pose { Pose, overhang }
import ./bundle { Bundle }
import ./head { Head, skin }

const leotard: Literal = "#12a594"

// The ball is drawn a little flat, to leave room for her shoes.
const shoe_room = 12.0

// `inside` is drawn over her clothes, and under her collars and head.
pub view Traveler(worn: [Garment], pose: Pose, inside: view() = view() {}) {
  live radius = F64(width_of(worn)) / 2.0
  live sleeve = worn.first()?.color else leotard
  live swing = pose.stride.sin()

  // The more collars she has on, the deeper her head sinks into them.
  live sunk = 0.75 * F64(worn.size)

  // When she's tiny, a full tuck would put her chin through the floor.
  live neck = min(4.0 - @radius + @sunk + pose.tuck * (overhang - @sunk), @radius - 10.0)
  live shoulder = @radius - pose.tuck * 36.0

  <g
    class="traveler"
    stroke-linejoin="round"
    transform="{squashed(@radius, pose.squash)} rotate({pose.angle}) scale({pose.facing} 1)"
  >
    <Leg
      x={-8.0 - @radius * 0.16 + @swing * 12.0}
      y={@radius - max(pose.stride.cos(), 0.0) * @swing.abs() * 12.0}
    />
    <Leg
      x={8.0 + @radius * 0.16 - @swing * 12.0}
      y={@radius - max(-pose.stride.cos(), 0.0) * @swing.abs() * 12.0}
    />
    <Arm radius={@shoulder} angle={200.0 + @swing * 12.0} color={@sleeve} has_pass={false}/>
    <Arm radius={@shoulder} angle={-26.0 + @swing * 12.0} color={@sleeve} has_pass/>
    <g transform="translate(0 {-shoe_room / 2.0}) scale(1 {1.0 - shoe_room / 2.0 / @radius})">
      <g class="bulk" transform="scale({@radius / 100.0})">
        if worn.first() is some(outer) {
          <Bundle garment={outer} billow={pose.billow} tuck={pose.tuck}/>
        } else {
          <circle r="100" fill={leotard} stroke="#1c2444" stroke-width="8"/>
        }
      </g>
      inside()
    </g>
    <g transform="translate(0 {@neck})">
      <Collars worn={worn}/>
      <g transform="translate(0 -20) scale(1.1)"><Head pose={pose}/></g>
    </g>
  </g>
}

// A landing flattens her toward the floor, and leaves her width alone.
fn squashed(radius: F64, squash: F64) -> Text {
  "translate(0 {radius * squash}) scale(1 {1.0 - squash})"
}

// Every layer shows at the neck, with the outermost widest.
view Collars(worn: [Garment]) {
  for depth, garment in worn key garment {
    under = F64(worn.size - depth)
    <ellipse
      class="collar"
      cy={under * 0.3}
      rx={20.0 + under * 1.45}
      ry={8.0 + under * 0.95}
      fill={garment.color}
      stroke={if depth == 0 { "#1c2444" } else { "none" }}
      stroke-width="3"
    />
  }
}

view Leg(x: F64, y: F64) {
  <g transform="translate({x} {y})" stroke="#1c2444" stroke-width="2.5">
    <path d="M-6-34h12v26h-12Z" fill={skin}/>
    <path d="M-9-11H6Q21-9 21-1H-9Z" fill="#e23b3b"/>
  </g>
}

view Arm(radius: F64, angle: F64, color: Literal, has_pass: Bool) {
  <g
    transform="translate(0 -6) rotate({angle}) translate({radius} 0)"
    stroke="#1c2444"
    stroke-width="2.5"
  >
    if has_pass {
      <rect x="12" y="-32" width="18" height="32" rx="2" fill="#fff" stroke-width="2"/>
      <path d="M16-25h10M16-19h10" stroke="#e23b3b"/>
    }
    <circle cx="17" r="8" fill={skin}/>
    <rect x="-18" y="-12" width="31" height="24" rx="8" fill={color}/>
  </g>
}
