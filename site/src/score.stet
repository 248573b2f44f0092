// Money and stars.
import ./flights { Flight }
import ./routes { TourNumber }

pub const tour_fee = 300

// What has a fee, earns stars and keeps a best: a single flight, or the whole of a tour.
pub type Journey = single(Flight) | tour(TourNumber)

pub fn Journey.fee(self) -> Int {
  if self is :single(flight) { flight.fee } else { tour_fee }
}

// Finishing earns one star. She gets two if what she left is worth less than twice the fee, and
// three if it's worth less than the fee.
pub fn Journey.stars(self, lost_value: Int) -> Int {
  claim 1 <= result <= 3
  claim (result == 3) == (lost_value < @fee())
  claim (result >= 2) == (lost_value < 2 * @fee())

  if lost_value < @fee() { 3 } else if lost_value < 2 * @fee() { 2 } else { 1 }
}

expect [49, 50, 99, 100].map(lost => Journey.single(:lisbon).stars(lost)) == [3, 2, 2, 1]

// Every sum that the page shows is written by this, so none lacks its comma.
pub fn dollars(amount: Int) -> Text { "${amount.with_commas()}" }

expect [0, 999, 1000, 1320].map(dollars) == ["$0", "$999", "$1,000", "$1,320"]
