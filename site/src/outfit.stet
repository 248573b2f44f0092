// What she has on, and what she has dropped. The rules of the brief are kept here.
import ./garments { Garment, total_price }
import ./handling { Handling }
import ./packing { Packing }

// Her width in centimeters with every layer off.
pub const bare_width = 64

// Under all thirty layers she has a leotard, which stays on.
const bare_handling = Handling { fabric: :cotton, grip: 72, bounce: 32 }

// `at` is in centimeters from the terminal's entrance.
pub data Drop { garment: Garment, at: Int }

// `worn` runs from the outermost layer inward, and `dropped` from the first drop to the latest.
// `lost_earlier` is what she left at a tour's earlier airports.
pub type Outfit {
  pub readonly worn: List<Garment>,
  pub readonly dropped: List<Drop>,
  pub readonly lost_earlier: List<Garment>,
}
  // Every garment is either worn or listed as dropped, here or earlier, and never both or twice.
  claim every garment: Garment {
    @worn.count_of(garment)
        + @dropped.count(drop => drop.garment == garment)
        + @lost_earlier.count_of(garment)
      == 1
  }

  claim every method { @lost_earlier == old @lost_earlier }

  // A garment only ever goes from the outside of what she's wearing to the end of the list, and an
  // entry in the list never changes. `put_on` alone goes the other way, and claims just how.
  claim every method except [put_on] {
    @dropped.starts_with(old @dropped)
      and (old @worn) == @dropped[(old @dropped).size..].map(drop => drop.garment) + @worn
  }

pub fn Outfit.new(packing: Packing) -> Outfit {
  claim result.worn == packing.layers and result.dropped.is_empty()
  claim result.lost_earlier == packing.lost

  Outfit { worn: packing.layers, dropped: [], lost_earlier: packing.lost }
}

// What she arrives in, if she boards like this.
pub fn Outfit.carried_on(self) -> Packing {
  claim result.layers == @worn
  claim result.lost == @lost_earlier + @dropped.map(drop => drop.garment)

  Packing.after_losing(@lost_earlier + @dropped.map(drop => drop.garment), @worn)
}

pub fn Outfit.outermost(self) -> Garment? { @worn.first() }

pub fn width_of(layers: [Garment]) -> Int {
  claim result == 64 + layers.sum(garment => garment.bulk)

  bare_width + layers.sum(garment => garment.bulk)
}

// The width isn't stored, so it can't fall out of step with the layers.
pub fn Outfit.width(self) -> Int {
  claim result == 64 + @worn.sum(garment => garment.bulk)

  width_of(@worn)
}

pub fn Outfit.warmth(self) -> Int {
  claim result == @worn.sum(garment => garment.warmth) and result >= 0

  @worn.sum(garment => garment.warmth)
}

pub fn Outfit.lost_value(self) -> Int { @dropped.sum(drop => drop.garment.price) }

// This counts a tour's earlier airports too.
pub fn Outfit.total_lost_value(self) -> Int { total_price(@lost_earlier) + @lost_value() }

pub spec fn is_handling_of(handling: Handling, worn: [Garment]) -> Bool {
  if worn.is_empty() {
    handling == bare_handling
  } else {
    handling.grip == worn[0].grip
      and handling.bounce == worn[0].bounce
      and handling.fabric == worn[0].fabric
  }
}

pub fn Outfit.handling(self) -> Handling {
  claim is_handling_of(result, @worn)

  outer = @outermost() else return bare_handling
  Handling { fabric: outer.fabric, grip: outer.grip, bounce: outer.bounce }
}

// Every garment has its fabric's knack and no other's, and the leotard has none of these.
pub proof fn knacks_go_by_fabric(handling: Handling, worn: [Garment]) {
  require is_handling_of(handling, worn)

  claim handling.clings() == (handling.fabric == :wool)
  claim handling.glides() == (handling.fabric == :floaty)
  claim (handling.top_speed() > 1000.0) == (handling.fabric == :slick)
}

// Takes off the outermost layer, and returns it. This is the only way that anything comes off.
pub fn Outfit.peel(edit self, at: Int) -> Garment? {
  claim result == (old @worn).first()
  claim if result is some(garment) {
    @worn == (old @worn)[1..] and @dropped == old @dropped + [Drop { garment, at }]
  } else {
    identical(self, old self)
  }

  // A layer is never given up for nothing: she gets narrower, and her grip changes.
  claim if result is not none { @width() < old @width() }
  claim if result is not none { @handling().grip != old @handling().grip }

  if @worn.is_empty() { return none }
  garment = @worn.remove(0)
  @dropped.push(Drop { garment, at })
  garment
}

// Takes back the last garment that she dropped, as her outermost layer, and returns it.
pub fn Outfit.put_on(edit self) -> Garment? {
  claim result == (old @dropped).last()?.garment
  claim if result is some(garment) {
    @worn == [garment] + old @worn and @dropped == (old @dropped)[..(old @dropped).size - 1]
  } else {
    identical(self, old self)
  }

  // It costs nothing, and it's listed nowhere.
  claim if result is some(garment) {
    @total_lost_value() == old @total_lost_value() - garment.price
      and @dropped.all(drop => drop.garment != garment)
      and not @lost_earlier.has(garment)
  }

  last = try @dropped.pop()
  @worn.insert(0, last.garment)
  last.garment
}

// The fewest layers that have to come off for her to be no wider than `opening`.
pub fn peels_to_fit(layers: [Garment], opening: Int) -> Size {
  require opening >= bare_width
  claim result <= layers.size and width_of(layers[result..]) <= opening
  claim every fewer in 0..result { width_of(layers[fewer..]) > opening }

  for peels in 0..layers.size {
    if width_of(layers[peels..]) <= opening { return peels }
  }

  layers.size
}

// The last layer that a doorway takes, and her `width` once it's off.
pub data LastPeel { garment: Garment, width: Int }

pub fn last_peel(layers: [Garment], opening: Int) -> LastPeel? {
  require opening >= bare_width
  claim (result is none) == (width_of(layers) <= opening)

  // She's too wide with that layer on, and fits without it.
  claim if result is some(last) {
    any depth in 0..layers.size {
      layers[depth] == last.garment
        and last.width == width_of(layers[depth + 1..])
        and last.width <= opening < width_of(layers[depth..])
    }
  }

  peels = peels_to_fit(layers, opening)
  if peels == 0 { return none }
  LastPeel { garment: layers[peels - 1], width: width_of(layers[peels..]) }
}
