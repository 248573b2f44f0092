// The list in which the player puts the layers in order.
import icons { Icon }
import extra/sortable { Sortable }
import widgets/toasts

import ../art/clothes { FabricTag, GarmentIcon }
import ../closet
import ../garments { Garment }
import ../packing { Packing }

// Replacing a whole order could throw away careful work, so it can be undone.
action offer_undo(before: Packing, message: Text) {
  restart if running

  flight = closet.flight
  if await toasts.show_with_button(message, "Undo") {
    closet.choose(flight)
    closet.repack(before)
  }
}

fn shuffle() {
  offer_undo(closet.packing, "She got dressed in the dark.")
  closet.shuffle()
}

fn suggest() {
  offer_undo(closet.packing, "Back to the suggested order.")
  closet.repack(closet.flight.suggested())
}

pub view Layers() {
  <section class="panel layers">
    <header>
      <hgroup><h2>"Her layers"</h2><p>"Drag them. The top is outermost."</p></hgroup>
      <button class="small" on.click={shuffle()}>"Shuffle"</button>
      <button
        class="small"
        disabled={closet.packing == closet.flight.suggested()}
        on.click={suggest()}
      >
        "Suggest"
      </button>
    </header>
    <div class="scroller">
      <Sortable
        items={closet.packing.layers}
        id={garment => garment}
        name={garment => "{garment.label}"}
        label="Layers, outermost first"
        on.move={closet.move_layer(value.id, value.to.index)}
      >
        view row(garment) { <Layer garment={garment}/> }
      </Sortable>
    </div>
  </section>
}

view Layer(garment: Garment) {
  <div class="layer">
    <GarmentIcon garment={garment}/>
    <div class="about">
      <b>{garment.label}</b>
      <span>
        <FabricTag fabric={garment.fabric}/>
        <small>"grip {garment.grip} · bounce {garment.bounce}"</small>
      </span>
    </div>
    <div class="figures"><b>"${garment.price}"</b><small>"{garment.bulk} cm"</small></div>
    <button
      class="icon ghost small"
      data-tip="Wear outermost"
      aria-label="Wear outermost: {garment.label}"
      disabled={closet.packing.layers[0] == garment}
      on.click={closet.move_layer(garment, 0)}
    >
      <Icon name={icons.arrow_up_to_line}/>
    </button>
  </div>
}
