// Tours for the tests, made without running for the flights.
import ./garments { Garment }
import ./outfit { Outfit }
import ./routes { TourNumber }
import ./tour { Tour }

// What she drops at each airport in a tour that just fits every plane's door.
pub const thrifty_drops: List<List<Garment>> = [
  [:puffer, :tutu, :skirt],
  [:duvet, :housecoat],
  [:ski_pants, :reindeer, :waders],
  [:vest, :bridesmaid, :sweater, :poncho],
  [:raincoat, :windbreaker, :scarf, :hoodie, :tee, :aloha],
]

pub const all_but_the_hoodie: List<Garment> = Garment.all.filter(garment => garment != :hoodie)

// She drops these at 7 m, 17 m and so on, and boards in 40 seconds.
pub fn board_without(edit tour: Tour, dropped: [Garment]) {
  tour.reorder(dropped)
  var outfit = Outfit(tour.packing)
  for i in 0..dropped.size { _ = outfit.peel(700 + 1000 * (i % 10)) }
  expect tour.board(tour.connection() else panic("she's home"), outfit, 40.0)
}

pub fn tour_after(drops: [List<Garment>], number: TourNumber = 1) -> Tour {
  var tour = Tour(number)
  for dropped in drops { board_without(edit tour, dropped) }
  tour
}
