import widgets/toasts
import widgets/tooltips

import ./game
import ./screens/dressing { Dressing }
import ./screens/report { Report }
import ./screens/running { Running, key_down }

view Page() {
  <main class="light" on.keydown={key_down(event)} on.keyup={game.release(event.code)}>
    if game.stage == :dressing {
      <Dressing/>
      <toasts.ToastList/>
      <tooltips.Tooltips/>
    } else if game.stage == :over {
      <Report trip={game.trip}/>
    } else {
      <Running/>
    }
  </main>
}
