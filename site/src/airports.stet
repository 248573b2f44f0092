// The airports of the world tour, in the order that she boards at them.
import ./terminal { Kind }

pub table Airport | city: Str | gate: Str  | corridor: Str       | luggage: Str         | stairs: Str {
  dublin          | "Dublin"  | "Gate 12"  | "Rainy corridor"    | "Rugby team's bags"  | "Whiskey shop"
  cairo           | "Cairo"   | "Gate 3"   | "Alabaster hall"    | "Nile cruise trunks" | "Bazaar"
  mumbai          | "Mumbai"  | "Gate 45"  | "Monsoon puddles"   | "Wedding party"      | "Spice market"
  tokyo           | "Tokyo"   | "Gate 108" | "Spotless corridor" | "School trip"        | "Ramen street"
  lima            | "Lima"    | "Gate 26"  | "Misty corridor"    | "Hikers' packs"      | "Alpaca market"
}

pub fn Airport.next(self) -> Airport? { Airport.all.get(Int(self) + 1) }

// What a stretch of this kind is called here.
pub fn Airport.name_of(self, kind: Kind) -> Str {
  match kind {
    :check_in => "Check-in"
    :corridor => @corridor
    :escalator => "Down escalator"
    :elevator => "Slow elevator"
    :luggage => @luggage
    :stairs => @stairs
    :walkway => "Moving walkway"
    :security => "Security"
    :gate => @gate
  }
}
