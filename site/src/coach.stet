// The one thing that's most worth telling the player now.
import ./booking { most_for_a_fabric }
import ./garments { Fabric, total_price }
import ./score { dollars }
import ./trip { Trip }

// `says_peel` lights up the Peel button.
pub data Tip { text: Text, says_peel: Bool = false }

// A fabric that's buried deeper than this costs too much to be worth suggesting.
const deepest_worth_reaching = 3

const let_go = "Let go of Hop! Wool climbs without it."

pub fn tip_for(trip: Trip, holds_hop: Bool) -> Tip {
  // She's told to let go just when Hop is held in wool on a climb, and Peel isn't called for. No
  // climb has a doorway.
  spec here = trip.terminal.stretch_at(trip.body.position.x)
  spec is_climb = here.kind is :escalator | :elevator | :luggage
  spec is_in_wool = trip.outfit.worn.first()?.fabric == Fabric.wool
  spec is_due = holds_hop and is_in_wool and is_climb and not result.says_peel
  claim if result.text == let_go { is_due }
  claim if is_due and here.opening is none { result.text == let_go }

  if trip.doorway_in_the_way() is some(doorway) {
    excess = trip.outfit.width() - doorway.opening
    return Tip { text: "She's {excess} cm too wide for {doorway.name}. Peel!", says_peel: true }
  }

  if trip.heat.is_wilted {
    return Tip { text: "Too hot to move! Wait it out, or peel.", says_peel: true }
  }

  x = trip.body.position.x
  stretch = trip.terminal.stretch_at(x)
  if stretch.opening is some(opening) and trip.outfit.width() <= opening {
    return Tip { text: "She fits. Keep going!" }
  }

  has_far_to_go = x - stretch.start.x < 0.65 * stretch.kind.length
  if has_far_to_go
      and stretch.kind.suits is some(fabric)
      and peel_toward(trip, fabric) is some(tip) {
    return tip
  }

  if stretch.kind == :escalator and trip.outfit.handling().fabric == :slick and has_far_to_go {
    return Tip { text: "She's too slippery to climb this. Peel!", says_peel: true }
  }

  // A hop throws wool off whatever it's climbing. It often helps the other fabrics.
  clings = trip.outfit.handling().clings()
  if holds_hop and clings and stretch.kind is :escalator | :elevator | :luggage {
    return Tip { text: let_go }
  }

  if stretch.kind == :luggage and clings {
    return Tip { text: "Wool rolls up and over the heaps without a hop." }
  }

  Tip { text: stretch.kind.advice }
}

// Holding Hop never hides or changes a tip to peel or that she's too hot, and never lights up Peel.
pub proof fn peeling_comes_first(trip: Trip) {
  spec (held, loose) = (tip_for(trip, true), tip_for(trip, false))
  claim held.says_peel == loose.says_peel
  claim held == loose or (held.text == let_go and not loose.says_peel and not trip.heat.is_wilted)
}

fn peel_toward(trip: Trip, fabric: Fabric) -> Tip? {
  // It's offered just when it's one to three layers down, and on a tour those cost $60 at most.
  spec worn = trip.outfit.worn
  claim (result is not none)
    == (worn.find_where(garment => garment.fabric == fabric) is some(peels)
      and 1 <= peels <= 3
      and (trip.booking is :single(_) or worn[..peels].sum(garment => garment.price) <= 60))

  depth = try trip.outfit.worn.find_where(garment => garment.fabric == fabric)
  if depth == 0 or depth > deepest_worth_reaching { return none }
  cost = total_price(trip.outfit.worn[..depth])
  if trip.booking is :connecting(_) and cost > most_for_a_fabric { return none }
  Tip {
    text: "Peel {depth.with_noun("layer", "layers")} ({dollars(cost)}) to reach something that {fabric.knack}!",
    says_peel: true,
  }
}
