// The figures along the top of the run.
import ../score { dollars }
import ../trip { Trip, start_x }

// The clock turns red for this many seconds before the gate closes.
const last_call = 10

pub view Gauges(trip: Trip, children: view()) {
  live seconds = trip.seconds_left().ceil().to_int_clamped(0, 999)
  live to_go = max(trip.terminal.finish() - trip.body.position.x, 0.0)
  live progress = 1.0 - @to_go / (trip.terminal.finish() - start_x)
  live heat = trip.heat.level.to_int_clamped(0, 100)
  live lost = trip.outfit.total_lost_value()

  <div class="gauges">
    <dl>
      <div class="clock" class.alarming={@seconds <= last_call}>
        <dt>"Gate closes"</dt><dd>"{@seconds / 60}:{(@seconds % 60).zero_pad(2)}"</dd>
      </div>
      <div class="distance barred">
        <dt>"To go"</dt><dd>"{(@to_go / 100.0).ceil()} m"</dd>
        <dd class="bar" aria-hidden="true">
          <i style.width="{(@progress * 100.0).clamp(0.0, 100.0).round_to(1)}%"></i>
        </dd>
      </div>
      <div class="heat barred" class.alarming={@heat >= 80 or trip.heat.is_wilted}>
        <dt>"Heat"</dt><dd>"{@heat}%"</dd>
        <dd class="bar" aria-hidden="true"><i style.width="{@heat}%"></i></dd>
      </div>
      <div class="width"><dt>"Width"</dt><dd>"{trip.outfit.width()} cm"</dd></div>
      <div class="lost" class.alarming={trip.booking.journey().stars(@lost) < 3}>
        <dt>"Dropped"</dt>
        <dd>
          {dollars(@lost)}
          <small>" vs {dollars(trip.booking.fee())} fee"</small>
        </dd>
      </div>
    </dl>
    children()
  </div>
}
