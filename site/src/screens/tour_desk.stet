// How far the tour has got, and the controls that start it again.
import icons { Icon }
import widgets/dialog

import ../airports { Airport }
import ../logbook
import ../routes { TourNumber, other_number, read_number, tour_count }
import ../score { dollars }
import ./lost_property { LostProperty, visits_of }

pub view TourDesk() {
  var shows_losses = false

  <section class="panel desk">
    <ol aria-label="Airports">
      for airport in Airport.all {
        is_here = logbook.tour.connection()?.airport == airport
        <li aria-current={if is_here { "step" } else { none }}>
          if Int(airport) < logbook.tour.boardings.size {
            <Icon name={icons.check}/><span class="sr-only">"Boarded at "</span>
          }
          {airport.city}
        </li>
      }
    </ol>
    <button class="small losses" on.click={@shows_losses = true}>
      "Lost property: {dollars(logbook.tour.lost_value())}"
    </button>
    <Restarts/>
  </section>
  if @shows_losses {
    <dialog.Dialog
      class="losses-dialog"
      aria-label="Lost property"
      on.close={@shows_losses = false}
    >
      <button class="icon ghost close" aria-label="Close" on.click={@shows_losses = false}>
        <Icon name={icons.x}/>
      </button>
      <LostProperty visits={visits_of(logbook.tour)}/>
    </dialog.Dialog>
  }
}

view Restarts() {
  // The field shows the tour's number until something else is typed.
  var draft: Text? = none
  var is_refused = false

  fn clear_draft() { (@draft, @is_refused) = (none, false) }

  fn submit() {
    number = read_number(@draft else return) else {
      @is_refused = true
      return
    }

    if number == logbook.tour.number { clear_draft() } else { restart_as(number) }
  }

  action restart_as(number: TourNumber) {
    skip if running

    clear_draft()
    await restart_if_agreed(number)
  }

  <form on.submit={submit()}>
    <label for="tour-number">"Tour number"</label>
    <input
      id="tour-number"
      inputmode="numeric"
      autocomplete="off"
      aria-invalid={@is_refused}
      aria-describedby="refusal"
      value={@draft else "{logbook.tour.number}"}
      on.input={@draft = value}
    />
    <button class="small">"Go"</button>
  </form>
  <div class="row">
    <button
      class="small"
      on.click={restart_as(other_number(logbook.tour.number, Random.below(tour_count - 1)))}
    >
      "New tour"
    </button>
    <button class="small" on.click={restart_as(logbook.tour.number)}>"Restart tour"</button>
  </div>
  if @is_refused {
    <p id="refusal" role="alert">"A tour's number is a whole number from 1 to {tour_count}."</p>
  }
}

fn restart_if_agreed(number: TourNumber) {
  if logbook.is_partway() {
    is_agreed = await dialog.confirm(
      "Give up this tour?",
      detail: "The flights that she has boarded will be lost. Tour {number} will start at Dublin, with all thirty layers.",
      accept: "Start again",
      decline: "Keep this tour",
      is_destructive: true,
    )
    if not is_agreed { return }
  }

  logbook.restart(number)
}
