// The run that's in progress, and the loop that plays it.
import widgets/toasts

import ./booking { Booking }
import ./camera { Camera }
import ./closet { Tile }
import ./ending { Ending, single_ending, tour_ending }
import ./input { Command, Input, Source, pointer_wait }
import ./logbook
import ./packing { Packing }
import ./pose { Pose }
import ./records { record_for }
import ./sound
import ./trip { Happenings, Trip }
import ./verdict { moved_on }

// The clock waits in `ready` for her first move. `ending` is a moment's wait before the report, so
// that a last tap on Peel doesn't land on one of the report's buttons.
pub type Stage = dressing | ready | running | paused | ending(Ending) | over(Ending)

pub var stage = Stage.dressing
pub var trip = Trip(:single(:lisbon), Packing([]))
pub var input = Input()
pub var pose = Pose {}
pub var camera = Camera(@trip)
pub var is_new_best = false

pub live takes_commands = @stage is :ready | :running

pub fn start(booking: Booking, packing: Packing) {
  claim before Trip.new(chosen, order) { chosen == booking and order == packing }

  @trip = Trip(booking, packing)
  @input = Input.waiting()
  @pose = Pose {}
  @camera = Camera(@trip)
  @stage = :ready
}

// This goes by the trip, since another tab may have changed the closet meanwhile.
pub fn start_again() {
  if @trip.booking is :connecting(connection) and logbook.has_moved_on(connection) {
    // Another run for that flight couldn't count.
    dress_again()
    toasts.show(moved_on)
  } else {
    start(@trip.booking, @trip.packing)
  }
}

pub fn dress_for(tile: Tile) {
  closet.choose(tile)
  @stage = :dressing
}

pub fn dress_again() {
  dress_for(if @trip.booking is :single(flight) { :single(flight) } else { :tour })
}

pub fn press(source: Source, command: Command) {
  // One press of Peel takes off at most one layer, and no other press takes off any.
  claim Trip.peel.calls.size <= 1
  claim before Trip.peel(_) { command == :peel }

  // Likewise, one press of Put on is one garment at most.
  claim Trip.put_on.calls.size <= 1
  claim before Trip.put_on(_) { command == :put_on }

  // While Put on is dimmed, it doesn't even start the clock.
  if not @takes_commands or (command == :put_on and not @trip.can_put_on()) { return }
  if not @input.press(source, command) { return }
  @stage = :running
  if command == :peel { peel() }
  if command == :put_on { put_on() }
}

task wait_for_pointers {
  run while @input.is_waiting

  await sleep(pointer_wait)
  if @input.end_wait() { @stage = :running }
}

fn peel() {
  if @trip.peel() is not none { sound.play(:peel) }
}

fn put_on() {
  if @trip.put_on() is not none {
    sound.play(if @trip.heat.is_wilted { :wilt } else { :put_on })
  }
}

pub fn release(source: Source) { @input.release(source) }

// A key that's let go during a pause is never reported, so they're all let go now. The buttons work
// as soon as she resumes.
pub fn pause() {
  if not @takes_commands { return }
  @input = Input()
  @stage = :paused
}

pub fn resume() {
  if @stage == :paused { @stage = :ready }
}

task pause_when_away {
  run while @stage == :running

  await Window.wait_for(["blur"])
  pause()
}

task play {
  run while @stage == :running

  var last_frame = await Window.next_frame()
  while @trip.outcome == :underway {
    now = await Window.next_frame()

    // A hidden tab gets no frames, so a long gap counts as a short one.
    play_frame(min(now - last_frame, 100.0) / 1000.0)
    last_frame = now
  }

  finish()
}

fn finish() {
  ending = match @trip.booking {
    :single(flight) => single_ending(@trip, flight)
    :connecting(connection) => tour_ending(@trip, logbook.settle(connection, @trip))
  }

  @is_new_best =
    record_for(@trip, ending) is some(record) and records.enter(@trip.booking.journey(), record)
  @stage = :ending(ending)
  sound.play(if @trip.outcome == :boarded { :boarded } else { :missed })
}

task show_report {
  run while @stage is :ending(_)

  await sleep(1200ms)
  if @stage is :ending(ending) { @stage = :over(ending) }
}

fn play_frame(seconds: F64) {
  controls = @input.use_for(seconds)
  was_wilted = @trip.heat.is_wilted
  happenings = @trip.advance(seconds, controls)
  @pose.follow(@trip, happenings.impact, seconds)
  @camera.follow(@trip, seconds)
  make_noise(happenings)
  if @trip.heat.is_wilted and not was_wilted { sound.play(:wilt) }
}

fn make_noise(happenings: Happenings) {
  bounce = @trip.outfit.handling().bounce
  if happenings.hopped {
    sound.play(:hop(bounce))
  } else if happenings.impact > 250.0 {
    sound.play(:bump(bounce))
  }
}
