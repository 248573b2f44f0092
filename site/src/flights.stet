// The flights that she can run for.
import ./garments { Garment }
import ./packing { Packing }
import ./terminal { Leg, Terminal }

// `seconds` is how long the gate stays open, and `fee` is what a checked bag would have cost.
pub table Flight | city: Str   | number: Str | grade: Str  | seconds: Int | fee: Int {
  lisbon         | "Lisbon"    | "WS 101"    | "Short hop" | 60           | 50
  reykjavik      | "Reykjavík" | "WS 264"    | "Far pier"  | 70           | 70
  singapore      | "Singapore" | "WS 930"    | "Last gate" | 85           | 135
}

pub fn Flight.next(self) -> Flight? { Flight.all.get(Int(self) + 1) }

pub fn Flight.terminal(self) -> Terminal {
  Terminal(match self {
    :lisbon => [
      Leg { kind: :corridor, name: "Polished corridor" },
      Leg { kind: :escalator, name: "Down escalator" },
      Leg { kind: :security, name: "Security", opening: 250 },
      Leg { kind: :luggage, name: "Lost luggage" },
      Leg { kind: :stairs, name: "Duty-free" },
      Leg { kind: :gate, name: "Gate 7", opening: 225 },
    ]
    :reykjavik => [
      Leg { kind: :elevator, name: "Slow elevator" },
      Leg { kind: :stairs, name: "Food court" },
      Leg { kind: :security, name: "Security", opening: 240 },
      Leg { kind: :luggage, name: "Baggage strike" },
      Leg { kind: :walkway, name: "Moving walkway" },
      Leg { kind: :corridor, name: "North pier" },
      Leg { kind: :escalator, name: "Down escalator" },
      Leg { kind: :gate, name: "Gate 31", opening: 205 },
    ]
    :singapore => [
      Leg { kind: :luggage, name: "Tour group" },
      Leg { kind: :escalator, name: "Down escalator" },
      Leg { kind: :security, name: "Security", opening: 235 },
      Leg { kind: :corridor, name: "Marble mile" },
      Leg { kind: :stairs, name: "Perfume hall" },
      Leg { kind: :elevator, name: "Slow elevator" },
      Leg { kind: :walkway, name: "Moving walkway" },
      Leg { kind: :security, name: "Passport booth", opening: 205 },
      Leg { kind: :luggage, name: "Lost luggage" },
      Leg { kind: :stairs, name: "Boarding line" },
      Leg { kind: :gate, name: "Gate 99", opening: 175 },
    ]
  })
}

// An order that has the right fabric for each stretch, but isn't the cheapest that does.
pub fn Flight.suggested(self) -> Packing {
  outer: List<Garment> = match self {
    :lisbon => [:raincoat, :sweater, :puffer, :skirt, :hoodie, :tutu]
    :reykjavik => [:sweater, :skirt, :tutu, :puffer, :raincoat, :reindeer, :hoodie, :bridesmaid]
    :singapore => [
      :puffer, :sweater, :hoodie, :raincoat, :skirt, :reindeer, :waders, :tutu, :ski_pants,
      :bridesmaid, :duvet,
    ]
  }

  Packing(outer + Garment.all.sorted_by(garment => garment.price))
}
