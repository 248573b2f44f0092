import widgets/dialog
import widgets/toasts
import widgets/tooltips

import ./game
import ./logbook
import ./records
import ./screens/dressing { Dressing }
import ./screens/pad { PadButton }
import ./screens/report { Report }
import ./screens/running { Running, key_down }
import ./trip { Trip }

// On any screen, only a press takes a layer off or puts one on, only a key or one of the five
// buttons makes a press, and only the end of a run enters a best.
claim never uses Trip.peel except [game.press]
claim never uses Trip.put_on except [game.press]
claim never uses game.press except [key_down, PadButton]
claim never uses records.enter except [game.finish]

// Only the end of a run boards a tour's flight, and one that's partway is never lost without a yes.
claim never uses logbook.settle except [game.finish]

claim before logbook.restart(_) {
  logbook.is_partway returned false or dialog.confirm returned true
}

view Page() {
  <main class="light" on.keydown={key_down(event)} on.keyup={game.release(:key(event.code))}>
    if game.stage == :dressing {
      <Dressing/>
      <dialog.ConfirmDialog/>
      <toasts.ToastList/>
      <tooltips.Tooltips/>
    } else if game.stage is :over(ending) {
      <Report trip={game.trip} ending={ending}/>
    } else {
      <Running/>
    }
  </main>
}
