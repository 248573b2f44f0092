// Everything that the traveler owns.

pub table Fabric | label: Str | knack: Str | effect: Str {
  slick          | "Slick"    | "slides"   | "Slow to start and to stop, but very fast. No use uphill."
  wool           | "Wool"     | "clings"   | "Stops dead, and rolls straight up slopes and walls."
  padded         | "Padded"   | "bounces"  | "Hops about three times as high, and keeps bouncing."
  floaty         | "Floaty"   | "glides"   | "Catches the air over stairs."
  cotton         | "Cotton"   | "breathes" | "Running heats her half as fast."
}

// The outline that a garment is drawn with.
pub type Cut = coat | sweater | shirt | vest | poncho | skirt | dress | trousers | scarf

pub type Percent = Int where 0 <= it <= 100

// `bulk` is the centimeters that a garment adds to her width, and `price` is in dollars.
pub table Garment | label: Str | fabric: Fabric | cut: Cut | color: Literal | bulk: Int
    | warmth: Int | grip: Percent | bounce: Percent | price: Int {
  raincoat    | "Yellow raincoat"     | :slick  | :coat     | "#ffc92e" | 5  | 4  | 6   | 12 | 18
  poncho      | "Theme park poncho"   | :slick  | :poncho   | "#5fd0e8" | 2  | 2  | 4   | 10 | 2
  waders      | "Fishing waders"      | :slick  | :trousers | "#5d8a4a" | 7  | 5  | 14  | 22 | 15
  windbreaker | "Neon windbreaker"    | :slick  | :sweater  | "#b5e03c" | 4  | 3  | 10  | 14 | 9
  pajamas     | "Silk pajamas"        | :slick  | :trousers | "#c9a2e8" | 2  | 1  | 8   | 11 | 70
  trench      | "Vinyl trench coat"   | :slick  | :coat     | "#d6336c" | 5  | 4  | 12  | 18 | 95
  sweater     | "Wool sweater"        | :wool   | :sweater  | "#e8794a" | 7  | 7  | 94  | 4  | 22
  reindeer    | "Reindeer sweater"    | :wool   | :sweater  | "#cf3b3b" | 8  | 8  | 96  | 6  | 6
  scarf       | "Endless scarf"       | :wool   | :scarf    | "#2fa58b" | 6  | 5  | 100 | 2  | 10
  cardigan    | "Grandma's cardigan"  | :wool   | :coat     | "#e79ab0" | 6  | 6  | 98  | 5  | 150
  cashmere    | "Cashmere turtleneck" | :wool   | :sweater  | "#e3cfa8" | 4  | 6  | 90  | 3  | 120
  tweed       | "Tweed overcoat"      | :wool   | :coat     | "#96734f" | 8  | 8  | 92  | 7  | 85
  puffer      | "Padded jacket"       | :padded | :sweater  | "#3f7fe0" | 12 | 9  | 46  | 78 | 26
  vest        | "Quilted vest"        | :padded | :vest     | "#f59425" | 8  | 5  | 48  | 70 | 11
  ski_pants   | "Ski pants"           | :padded | :trousers | "#8a5fd6" | 10 | 7  | 44  | 74 | 30
  parka       | "Down parka"          | :padded | :coat     | "#2d6f73" | 15 | 10 | 50  | 82 | 140
  duvet       | "Duvet with sleeves"  | :padded | :poncho   | "#9cc3f0" | 16 | 10 | 42  | 85 | 38
  housecoat   | "Quilted housecoat"   | :padded | :coat     | "#f2a18c" | 9  | 6  | 52  | 72 | 14
  skirt       | "Pleated skirt"       | :floaty | :skirt    | "#ee5d8f" | 4  | 1  | 36  | 20 | 13
  tutu        | "Tutu"                | :floaty | :skirt    | "#ffb3d4" | 9  | 1  | 32  | 28 | 8
  sundress    | "Sundress"            | :floaty | :dress    | "#ffdd70" | 3  | 1  | 38  | 19 | 28
  bridesmaid  | "Bridesmaid dress"    | :floaty | :dress    | "#7fdcb9" | 8  | 2  | 34  | 24 | 5
  flamenco    | "Flamenco skirt"      | :floaty | :skirt    | "#e6402f" | 6  | 2  | 40  | 23 | 60
  gown        | "Ball gown"           | :floaty | :dress    | "#5653c9" | 11 | 3  | 30  | 26 | 180
  tee         | "Fun run T-shirt"     | :cotton | :shirt    | "#f4f1e8" | 2  | 1  | 62  | 25 | 1
  aloha       | "Hawaiian shirt"      | :cotton | :shirt    | "#20b7c4" | 2  | 1  | 60  | 27 | 7
  hoodie      | "Her ex's hoodie"     | :cotton | :sweater  | "#9199a8" | 6  | 4  | 66  | 30 | 3
  denim       | "Denim jacket"        | :cotton | :coat     | "#5584b8" | 4  | 3  | 68  | 21 | 45
  overalls    | "Overalls"            | :cotton | :trousers | "#c98f3b" | 4  | 2  | 70  | 29 | 34
  blazer      | "Interview blazer"    | :cotton | :coat     | "#3d4668" | 3  | 2  | 64  | 17 | 75
}

claim every garment: Garment {
  garment.bulk > 0 and garment.warmth > 0 and garment.price > 0
}

// Any raincoat slides more, and any sweater clings more, than a garment of another fabric. Any
// padded garment bounces more.
claim every a: Garment {
  every b: Garment {
    if a.fabric != b.fabric {
      (a.fabric != :slick or a.grip < b.grip)
        and (a.fabric != :wool or a.grip > b.grip)
        and (a.fabric != :padded or a.bounce > b.bounce)
    }
  }
}

pub fn total_price(garments: [Garment]) -> Int { garments.sum(garment => garment.price) }

expect Garment.all.size == 30
