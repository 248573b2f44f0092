// The screen on which she runs for the gate.
import widgets/dialog

import ../art/scene { Scene }
import ../game
import ../input { command_for }

pub fn key_down(event: KeyEvent) {
  if not game.takes_commands or event.ctrl or event.meta or event.alt { return }
  if event.key == "Escape" {
    // Left alone, the same press would close the dialog that it opens.
    event.prevent_default()
    game.pause()
  }

  command = command_for(event.code) else return
  event.prevent_default()

  // A held key repeats, and must not strip her of layer after layer.
  if not (event.repeat and command == :peel) { game.press(event.code, command) }
}

pub view Running() {
  <div class="running" tabindex="-1" autofocus>
    <Scene trip={game.trip} camera={game.camera} pose={game.pose}/>
    if game.stage == :paused { <Paused/> }
  </div>
}

view Paused() {
  <dialog.Dialog aria-label="Paused" on.close={game.resume()}>
    <h2>"Paused"</h2>
    <p>"The gate is being held. This never happens in real life."</p>
    <footer>
      <button on.click={game.repack()}>"Change the order"</button>
      <button on.click={game.start()}>"Start over"</button>
      <button class="primary" autofocus on.click={game.resume()}>"Keep going"</button>
    </footer>
  </dialog.Dialog>
}
