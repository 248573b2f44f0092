// The list in which the player puts the layers in order.
import icons { Icon }
import extra/sortable { Sortable }
import widgets/toasts

import ../art/clothes { FabricTag, GarmentIcon }
import ../booking { Booking }
import ../closet
import ../garments { Fabric, Garment }
import ../outfit { last_peel }
import ../packing { Packing }
import ../score { dollars }
import ../suggestion

// `garment` is the last layer that a doorway takes, and `width` is hers once it's off.
data Mark { key doorway: Text, garment: Garment, width: Int }

fn shuffle() {
  closet.shuffle()
  toasts.show("She got dressed in the dark.")
}

fn suggest(order: Packing) {
  closet.repack(order)
  toasts.show("Back to the suggested order.")
}

pub view Layers(booking: Booking) {
  live suggested = suggestion.suggest(booking, closet.packing)
  live marks = booking.terminal(closet.packing).doorways().filter_map(doorway => {
    last = try last_peel(closet.packing.layers, doorway.opening)
    Mark { doorway: doorway.name, garment: last.garment, width: last.width }
  })

  <section class="panel layers">
    <header>
      <hgroup><h2>"Her layers"</h2><p>"Drag them. The top is outermost."</p></hgroup>
      <button
        class="icon small"
        data-tip="Undo"
        aria-label="Undo"
        disabled={not closet.can_undo}
        on.click={closet.undo()}
      >
        <Icon name={icons.undo_2}/>
      </button>
      <button class="small" disabled={closet.packing.layers.size < 2} on.click={shuffle()}>
        "Shuffle"
      </button>
      <button class="small" disabled={closet.packing == @suggested} on.click={suggest(@suggested)}>
        "Suggest"
      </button>
    </header>
    <div class="scroller">
      <FabricKey/>
      if closet.packing.layers.is_empty() {
        <p class="empty">"Just her leotard is left, and that stays on."</p>
      }
      <Sortable
        items={closet.packing.layers}
        id={garment => garment}
        name={garment => "{garment.label}"}
        label="Layers, outermost first"
        on.move={closet.move_layer(value.id, value.to.index)}
      >
        view row(garment) {
          <Layer garment={garment} marks={@marks.filter(mark => mark.garment == garment)}/>
        }
      </Sortable>
    </div>
  </section>
}

// The tags' tooltips say the same, but only to a mouse.
view FabricKey() {
  <details>
    <summary>"What the fabrics do"</summary>
    <dl>
      for fabric in Fabric.all {
        <dt><FabricTag fabric={fabric}/></dt>
        <dd>{fabric.effect}</dd>
      }
    </dl>
  </details>
}

view Layer(garment: Garment, marks: [Mark]) {
  <div class="layer">
    <GarmentIcon garment={garment}/>
    <div class="about">
      <b>{garment.label}</b>
      <span>
        <FabricTag fabric={garment.fabric}/>
        <small>"grip {garment.grip} · bounce {garment.bounce}"</small>
      </span>
      for mark in marks {
        <p class="mark">"Off for {mark.doorway}: {mark.width} cm"</p>
      }
    </div>
    <div class="figures"><b>{dollars(garment.price)}</b><small>"{garment.bulk} cm"</small></div>
    <button
      class="icon ghost small"
      data-tip="Wear outermost"
      aria-label="Wear outermost: {garment.label}"
      disabled={closet.packing.layers[0] == garment}
      on.click={closet.move_layer(garment, 0)}
    >
      <Icon name={icons.arrow_up_to_line}/>
    </button>
  </div>
}
