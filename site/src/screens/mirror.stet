// The traveler as she's dressed, with a slice cut away to show every layer to scale.
import ../art/bundle { Weaves }
import ../art/traveler { Traveler }
import ../garments { Garment }
import ../outfit { bare_width, width_of }
import ../pose { Pose }

pub view Mirror(layers: [Garment], children: view()) {
  live radius = F64(width_of(layers)) / 2.0

  // The ends of the measure stop short of its figure.
  live arm = max(@radius - 38.0, 0.0)

  <section class="panel mirror">
    <svg
      viewBox="-180 -175 360 350"
      role="img"
      aria-label="The traveler, with her {layers.first()?.label else "leotard"} outermost"
    >
      <Weaves/>
      <ellipse cy="130" rx={@radius - 10.0} ry="9" fill="#1c2444" opacity="0.18"/>
      <g class="sway">
        <g transform="translate(0 {130.0 - @radius})">
          <Traveler worn={layers} pose={Pose {}}>
            view inside() { <Slice layers={layers}/> }
          </Traveler>
        </g>
      </g>
      <path
        class="measure"
        d="M{-@radius} 148v16m0-8h{@arm}M{@radius} 148v16m0-8h{-@arm}"
        fill="none"
        stroke="#1c2444"
        stroke-width="2"
      />
      <text y="162" text-anchor="middle">"{width_of(layers)} cm"</text>
    </svg>
    <p>
      "Whatever is outermost decides how she handles. Peel it off to cool down, slim down and handle like the next layer, but what she leaves behind is lost. From within 3 m she can put the last one back on, which heats her up."
    </p>
    children()
  </section>
}

view Slice(layers: [Garment]) {
  for depth, garment in layers key garment {
    <path class="ring" d={wedge(width_of(layers[depth..]))} fill={garment.color}/>
  }
  <path d={wedge(bare_width)} fill="#12a594"/>
  <path d={wedge(width_of(layers))} fill="none" stroke="#1c2444" stroke-width="3"/>
}

// The lower right quarter of a circle of this width.
fn wedge(width: Int) -> Text {
  radius = F64(width) / 2.0
  "M0 0H{radius}A{radius} {radius} 0 0 1 0 {radius}Z"
}
