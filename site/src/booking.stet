// The plane that a run is for: one of the three single flights, or one of a tour's five.
import ./airports { Airport }
import ./flights { Flight }
import ./outfit { width_of }
import ./packing { Packing }
import ./routes { TourNumber, route_of, terminal_of }
import ./score { Journey }
import ./terminal { Kind, Terminal }

// How long each of a tour's gates stays open.
pub const connection_seconds = 80

// On a tour, a change of fabric isn't worth more dollars than this.
pub const most_for_a_fabric = 60

// `restarts` tells a tour from an earlier one with the same number.
pub data Connection { number: TourNumber, airport: Airport, restarts: Int = 0 }

pub fn Connection.route(self) -> List<Kind> { route_of(@number, @airport) }

pub type Booking = single(Flight) | connecting(Connection)

pub fn Booking.seconds(self) -> Int {
  if self is :single(flight) { flight.seconds } else { connection_seconds }
}

pub fn Booking.journey(self) -> Journey {
  match self {
    :single(flight) => :single(flight)
    :connecting(connection) => :tour(connection.number)
  }
}

pub fn Booking.fee(self) -> Int {
  // A trip's stars and their claim both go by this, so it's pinned to the flight's own figure.
  claim if self is :single(flight) { result == flight.fee }

  @journey().fee()
}

// The terminal that she meets if she arrives in `packing`.
pub fn Booking.terminal(self, packing: Packing) -> Terminal {
  match self {
    :single(flight) => flight.terminal()
    :connecting(connection) =>
      terminal_of(connection.route(), connection.airport, width_of(packing.layers))
  }
}
