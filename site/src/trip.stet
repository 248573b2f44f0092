// One run for the gate, from check-in until she boards or the gate closes.
import ./body { Body, Controls, Setting, stopping_point }
import ./booking { Booking }
import ./garments { Garment }
import ./heat { Effort, Heat, gain, heating, hop_heat, relief }
import ./outfit { Drop, Outfit, is_handling_of }
import ./packing { Packing }
import ./terminal { Doorway, Terminal }
import ./vector { point }

pub const start_x = 700.0

// In a step this short she moves much less than her own radius, so she can't pass through a wall.
const longest_step = 0.01

// She can pick up a garment that lies this far from her feet.
const reach = 300.0

pub type Outcome = underway | boarded | missed

// `packing` is the order that she set off in.
pub type Trip {
  pub readonly booking: Booking,
  pub readonly packing: Packing,
  pub readonly terminal: Terminal,
  pub readonly outfit: Outfit,
  pub readonly body: Body,
  pub readonly heat: Heat,
  pub readonly clock: F64 = 0.0,
  pub readonly outcome: Outcome = :underway,
}
  // A trip keeps the flight, the terminal and the order that it began with.
  claim every method {
    @booking == old @booking
      and identical(@terminal, old @terminal)
      and identical(@packing, old @packing)
  }

  // Nothing but Peel and Put on changes what she's wearing, or what's listed.
  claim every method except [peel, put_on] { identical(@outfit, old @outfit) }

  // A trip that's over stays as it ended, so the photo and the list can't drift from its stars.
  claim every method except [step] {
    if old @outcome != :underway { identical(self, old self) }
  }

// What happened during a frame, for the sounds and the picture.
pub data Happenings { hopped: Bool = false, impact: F64 = 0.0 }

spec fn half_width(worn: [Garment]) -> F64 { F64(64 + worn.sum(garment => garment.bulk)) / 2.0 }

// Whether `at` is `x` in whole centimeters. No terminal comes near to being 10 km long.
spec fn is_spot_of(at: Int, x: F64) -> Bool {
  if 0.0 <= x < 1_000_000.0 { F64(at) == x.floor() }
}

// She boards just when she reaches the plane while the gate is still open.
spec fn Trip.is_outcome_right(self) -> Bool {
  is_closed = @clock >= F64(@booking.seconds())
  (@outcome == :missed) == is_closed
    and (@outcome == :boarded) == (not is_closed and @body.position.x >= @terminal.finish())
}

pub fn Trip.new(booking: Booking, packing: Packing) -> Trip {
  claim result.outfit.worn == packing.layers and result.outfit.dropped.is_empty()
  claim result.outfit.lost_earlier == packing.lost
  claim result.booking == booking and result.packing == packing and result.outcome == :underway

  // She starts cool, with all of her time.
  claim result.heat.level == 0.0 and not result.heat.is_wilted and result.clock == 0.0

  dressed = Outfit(packing)
  position = point(start_x, -radius_of(dressed))
  Trip {
    booking,
    packing,
    terminal: booking.terminal(packing),
    outfit: dressed,
    body: Body { position },
    heat: Heat(),
  }
}

fn radius_of(outfit: Outfit) -> F64 {
  claim result == half_width(outfit.worn)

  F64(outfit.width()) / 2.0
}

pub fn Trip.radius(self) -> F64 {
  claim result == half_width(@outfit.worn)

  radius_of(@outfit)
}

pub fn Trip.seconds_left(self) -> F64 { max(F64(@booking.seconds()) - @clock, 0.0) }

// Where she is, in whole centimeters from the entrance.
pub fn Trip.spot(self) -> Int {
  claim is_spot_of(result, @body.position.x)

  @body.position.x.to_int_clamped(0, 1_000_000)
}

// The doorway that's just ahead, if she's too wide for it.
pub fn Trip.doorway_in_the_way(self) -> Doorway? {
  @terminal.doorways().first_where(
    doorway => stopping_point(doorway, @radius()) is not none
      and doorway.foot.x - @body.position.x < 900.0
  )
}

// Drops the outermost layer where she is, and returns it.
pub fn Trip.peel(edit self) -> Garment? {
  claim result == (if old @outcome == :underway { old @outfit.worn.first() } else { none })
  claim if result is some(garment) {
    @outfit.worn == (old @outfit.worn)[1..]
      and @outfit.dropped == old @outfit.dropped + [Drop { garment, at: old @spot() }]
  } else {
    identical(@outfit, old @outfit)
  }

  // It neither stops the clock nor gets her aboard.
  claim identical(@clock, old @clock) and @outcome == old @outcome

  // A peel cools her, and revives her at once.
  claim if result is not none and 0.0 < old @heat.level <= 100.0 {
    @heat.level < old @heat.level and not @heat.is_wilted
  }

  // It's listed where her body was before it shrank.
  claim if result is not none {
    is_spot_of(@outfit.dropped[@outfit.dropped.size - 1].at, old @body.position.x)
  }

  if @outcome != :underway { return none }
  garment = try @outfit.peel(@spot())
  @heat.vent(garment.warmth)
  @body.shrink(F64(garment.bulk) / 2.0)
  garment
}

// Whether the floor at `at` is within 3 m of her feet, in a straight line.
spec fn Trip.is_within_reach(self, at: Int) -> Bool {
  across = F64(at) - @body.position.x
  down = @terminal.floor_at(F64(at), @clock) - (@body.position.y + half_width(@outfit.worn))
  (across * across + down * down).sqrt() <= 300.0
}

pub fn Trip.can_put_on(self) -> Bool {
  claim result
    == (@outcome == :underway
      and not @heat.is_wilted
      and @outfit.dropped.last() is some(drop)
      and @is_within_reach(drop.at)
      and every doorway in @terminal.doorways() {
        @body.position.x < doorway.foot.x or @outfit.width() + drop.garment.bulk <= doorway.opening
      })

  last = @outfit.dropped.last() else return false
  @outcome == :underway
    and not @heat.is_wilted
    and @distance_to(last) <= reach
    and @could_be_here_at(@outfit.width() + last.garment.bulk)
}

// Otherwise she could reach back through the plane's door for all that it took.
fn Trip.could_be_here_at(self, width: Int) -> Bool {
  @terminal.doorways().all(doorway => @body.position.x < doorway.foot.x or width <= doorway.opening)
}

// From her feet to the floor where a garment lies, which may be the elevator's.
fn Trip.distance_to(self, drop: Drop) -> F64 {
  lying = point(F64(drop.at), @terminal.floor_at(F64(drop.at), @clock))
  (lying - (@body.position + point(0.0, @radius()))).length()
}

// Puts on the last garment that she dropped, if she can, and returns it.
pub fn Trip.put_on(edit self) -> Garment? {
  claim result == (if old @can_put_on() { (old @outfit.dropped).last()?.garment } else { none })
  claim if result is some(garment) {
    @outfit.worn == [garment] + old @outfit.worn
      and @outfit.dropped == (old @outfit.dropped)[..(old @outfit.dropped).size - 1]
  } else {
    identical(self, old self)
  }

  // It neither stops the clock nor gets her aboard.
  claim identical(@clock, old @clock) and @outcome == old @outcome

  // It heats her by all that a peel of it can cool her, up to 100, where she wilts.
  claim if result is some(garment) and 0.0 <= old @heat.level <= 100.0 {
    @heat.level == min(old @heat.level + relief(garment.warmth), 100.0)
      and @heat.is_wilted == (@heat.level == 100.0)
  }

  // She never wins back a layer that a doorway behind her took.
  claim if result is not none {
    every doorway in @terminal.doorways() {
      if old @body.position.x >= doorway.foot.x { @outfit.width() <= doorway.opening }
    }
  }

  if not @can_put_on() { return none }
  garment = try @outfit.put_on()
  @heat.struggle(garment.warmth)
  @body.make_room(setting_for(@terminal, @outfit, @clock))
  garment
}

// This takes a trip's parts, since a borrow of the whole would keep its body from moving.
fn setting_for(terminal: Terminal, outfit: Outfit, clock: F64) -> Setting {
  Setting { terminal, handling: outfit.handling(), radius: radius_of(outfit), clock }
}

pub fn Trip.advance(edit self, seconds: F64, controls: Controls) -> Happenings {
  // No run, fall or knock can take a garment off her, or put one back.
  claim identical(@outfit, old @outfit)

  // Her body is only ever moved with the outermost garment's handling, and at her own width.
  claim before Body.step(_, setting) {
    is_handling_of(setting.handling, old @outfit.worn)
      and setting.radius == half_width(old @outfit.worn)
  }

  claim if seconds <= 0.0 { identical(self, old self) }
  claim if old @outcome == :underway and seconds > 0.0 { @is_outcome_right() }

  // A browser with a coarse clock can give two frames the same time.
  var happenings = Happenings {}
  if seconds <= 0.0 { return happenings }
  steps = (seconds / longest_step).ceil().to_int_clamped(1, 100)
  for step in 0..steps {
    invariant if old @outcome == :underway {
      if step == 0 { @outcome == :underway } else { @is_outcome_right() }
    }

    if @outcome != :underway { break }
    if @step(seconds / F64(steps), controls) { happenings.hopped = true }
    happenings.impact = max(happenings.impact, @body.impact)
  }

  happenings
}

fn Trip.step(edit self, seconds: F64, asked: Controls) -> Bool {
  // Nothing else that she's wearing has a say in where she ends up.
  claim identical(
    @body,
    (old @body).after_step(
      Setting {
        terminal: @terminal,
        handling: @outfit.handling(),
        radius: @radius(),
        clock: @clock,
      },
      if old @heat.is_wilted { Controls {} } else { asked },
      seconds,
    ),
  )

  // Every hop heats her, and so does running anywhere but in the cold air.
  spec is_brief = 0.001 <= seconds <= 0.05
  claim if is_brief and 0.0 <= old @heat.level < 100.0 {
    is_running = @body.footing is not none and asked.steer != 0.0 and not old @heat.is_wilted
    if result or (is_running and not @terminal.is_chilled(@body.position.x)) {
      @heat.level > old @heat.level
    }
  }

  // She wilts at 100, and nothing in a run revives her above 60.
  claim @heat.is_wilted
    == (if old @heat.is_wilted { @heat.level > 60.0 } else { @heat.level == 100.0 })

  claim identical(@clock, old @clock + seconds)
  claim if old @outcome == :underway { @is_outcome_right() }

  // The clock goes first, so that she meets the elevator where it's about to be drawn.
  @clock += seconds
  controls = if @heat.is_wilted { Controls {} } else { asked }
  setting = setting_for(@terminal, @outfit, @clock)
  hopped = @body.step(setting, controls, seconds)

  is_chilled = @terminal.is_chilled(@body.position.x)
  breathes = setting.handling.fabric == :cotton
  rate = heating(@effort(controls), @outfit.warmth(), breathes, is_chilled)
  @heat.add(gain(rate, seconds, if hopped { hop_heat(@outfit.warmth()) } else { 0.0 }))

  if @clock >= F64(@booking.seconds()) {
    @outcome = :missed
  } else if @body.position.x >= @terminal.finish() {
    @outcome = :boarded
  }

  hopped
}

fn Trip.effort(self, controls: Controls) -> Effort {
  // A wilt counts as a rest even in the air, which can hold up a skirt for as long as she does
  // nothing. Otherwise she would hardly cool there.
  if @heat.is_wilted { return :resting }
  if @body.footing is none { :aloft } else if controls.steer == 0.0 { :resting } else { :running }
}

// No one flight of a tour earns any.
pub fn Trip.stars(self) -> Int {
  spec lost = @outfit.dropped.sum(drop => drop.garment.price)
  spec is_scored = @outcome == :boarded and @booking is :single(_)
  claim 0 <= result <= 3
  claim (result >= 1) == is_scored
  claim (result >= 2) == (is_scored and lost < 2 * @booking.fee())
  claim (result == 3) == (is_scored and lost < @booking.fee())

  if @outcome == :boarded and @booking is :single(_) {
    @booking.journey().stars(@outfit.lost_value())
  } else {
    0
  }
}
