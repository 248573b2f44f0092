// A world tour: the flights that she has boarded, and what she has on for the next.
import ./airports { Airport }
import ./booking { Connection }
import ./garments { Garment }
import ./outfit { Outfit }
import ./packing { Packing }
import ./routes { TourNumber, route_of, terminal_of }
import ./score { Journey }
import ./suggestion { suggest }
import ./terminal { Terminal }

// `outfit` is as she took her seat, and `seconds` is how long she took to get there.
pub data Boarding { key airport: Airport, outfit: Outfit, seconds: F64 }

pub type Tour {
  pub readonly number: TourNumber,
  pub readonly restarts: Int,
  pub readonly boardings: List<Boarding>,
  pub readonly packing: Packing,
}
  // Every garment is either worn or listed at one airport, and never both or twice.
  claim every garment: Garment {
    @packing.layers.count_of(garment) + times_listed(@boardings, garment) == 1
  }

  // She boards at each airport once, in their order.
  claim @boardings.size <= 5 and every i, boarding in @boardings { Int(boarding.airport) == i }

  // What's listed for a boarded flight never changes.
  claim every method {
    @boardings.size >= (old @boardings).size
      and every i, boarding in old @boardings { identical(@boardings[i], boarding) }
  }

  claim every method { @number == old @number and @restarts == old @restarts }

spec fn times_listed(boardings: [Boarding], garment: Garment) -> Int {
  boardings.sum(boarding => boarding.outfit.dropped.count(drop => drop.garment == garment))
}

pub fn Tour.new(number: TourNumber, restarts: Int = 0) -> Tour {
  claim result.connection() == Connection { number, airport: :dublin, restarts }
  claim every garment: Garment { result.packing.layers.count_of(garment) == 1 }

  packing = suggest(:connecting(Connection { number, airport: :dublin }), Packing([]))
  Tour { number, restarts, boardings: [], packing }
}

pub fn Tour.restarted(self, number: TourNumber) -> Tour {
  // So no run that began before this is for any flight of the new tour.
  claim result.restarts > @restarts
  claim result.number == number and result.boardings.is_empty()

  Tour(number, restarts: @restarts + 1)
}

// The flight that she has to catch next, or none once she's home.
pub fn Tour.connection(self) -> Connection? {
  Connection { number: @number, airport: try Airport.all.get(@boardings.size), restarts: @restarts }
}

pub fn Tour.is_home(self) -> Bool { @connection() is none }

pub fn Tour.is_partway(self) -> Bool { not @boardings.is_empty() and not @is_home() }

pub fn Tour.reorder(edit self, outer: [Garment]) {
  claim identical(@boardings, old @boardings)

  @packing = @packing.with_outermost(outer)
}

// Returns false if the tour has moved on since the run for `connection` began.
pub fn Tour.board(edit self, connection: Connection, outfit: Outfit, seconds: F64) -> Bool {
  claim result
    == (connection.number == @number
      and connection.restarts == @restarts
      and Int(connection.airport) == (old @boardings).size
      and outfit.lost_earlier == old @packing.lost)
  claim if result {
    identical(
      @boardings,
      old @boardings + [Boarding { airport: connection.airport, outfit, seconds }],
    ) and @packing.layers == outfit.worn
  } else {
    identical(self, old self)
  }

  if @connection() != connection or outfit.lost_earlier != @packing.lost { return false }
  @packing = outfit.carried_on()
  @boardings.push(Boarding { airport: connection.airport, outfit, seconds })
  true
}

// The terminal that she crossed for one of its boardings.
pub fn Tour.terminal_for(self, boarding: Boarding) -> Terminal {
  shed = boarding.outfit.dropped.sum(drop => drop.garment.bulk)
  terminal_of(route_of(@number, boarding.airport), boarding.airport, boarding.outfit.width() + shed)
}

pub fn Tour.lost_value(self) -> Int { @boardings.sum(boarding => boarding.outfit.lost_value()) }

pub fn Tour.seconds(self) -> F64 { @boardings.sum(boarding => boarding.seconds) }

pub fn Tour.stars(self) -> Int {
  spec lost = @boardings.sum(boarding => boarding.outfit.dropped.sum(drop => drop.garment.price))
  claim 0 <= result <= 3
  claim (result >= 1) == (@boardings.size == 5)
  claim (result >= 2) == (@boardings.size == 5 and lost < 600)
  claim (result == 3) == (@boardings.size == 5 and lost < 300)

  if @is_home() { Journey.tour(@number).stars(@lost_value()) } else { 0 }
}
