// The screen on which she runs for the gate.
import browser
import icons { Icon }
import widgets/dialog

import ../art/scene { Scene }
import ../coach { Tip, tip_for }
import ../game
import ../input { command_for }
import ../sound
import ./gauges { Gauges }
import ./messages { Messages }
import ./pad { Pad }

pub fn key_down(event: KeyEvent) {
  if not game.takes_commands or event.ctrl or event.meta or event.alt { return }
  if event.key == "Escape" {
    // Left alone, the same press would close the dialog that it opens.
    event.prevent_default()
    if not event.repeat { game.pause() }
  }

  command = command_for(event.code) else return
  event.prevent_default()

  // A held key repeats, and must not take layer after layer off her, or put them all back.
  if command.can_be_held or not event.repeat { game.press(:key(event.code), command) }
}

pub view Running() {
  live tip = if game.stage == :ready {
    Tip { text: "Hold Run to set off. The clock starts when she does." }
  } else {
    tip_for(game.trip, game.input.holds(:hop))
  }

  live worn = game.trip.outfit.worn

  <div class="running" tabindex="-1" autofocus>
    <div class="overlay">
      <Gauges trip={game.trip}>
        <TapButton
          label={if sound.is_muted { "Turn sound on" } else { "Turn sound off" }}
          on.tap={sound.toggle()}
        >
          <Icon name={if sound.is_muted { icons.volume_x } else { icons.volume_2 }}/>
        </TapButton>
        <TapButton label="Pause" on.tap={game.pause()}><Icon name={icons.pause}/></TapButton>
      </Gauges>
      <div class="tip-slot">
        <p class="tip" class.urgent={@tip.says_peel} role="status">{@tip.text}</p>
      </div>
      <div class="clearing"><Scene trip={game.trip} camera={game.camera} pose={game.pose}/></div>
      <Messages/>
      <Pad worn={@worn} says_peel={@tip.says_peel} can_put_on={game.trip.can_put_on()}/>
    </div>
    if game.stage is :ending(_) {
      <p class="ending">
        if game.trip.outcome == :boarded { "Say cheese!" } else { "Gate closed" }
      </p>
    }
    if game.stage == :paused { <Paused/> }
  </div>
}

// A browser sends no click for a tap that shared the screen with another finger, so this takes the
// lifting of the finger for one.
view TapButton(label: Str, children: view(), on.tap) {
  var is_shared = false

  task count_fingers {
    window.on_touchstart(event => @is_shared = event.touches.size > 1, capture: true)
  }

  <button
    class="icon ghost"
    aria-label={label}
    on.click={on.tap()}
    on.pointerup={
      is_inside = 0.0 <= event.x <= event.width and 0.0 <= event.y <= event.height
      if event.touch and @is_shared and is_inside { on.tap() }
    }
    // If a browser did send that click, the button would act twice.
    on.touchend={if @is_shared { event.prevent_default() }}
  >
    children()
  </button>
}

view Paused() {
  // The browser would take a repeat of Escape or Space for a new press, and close the dialog. This
  // listens on the window, since Tab can take the focus out of the dialog.
  task ignore_repeats {
    window.on_keydown(
      event => if event.repeat and event.key is "Escape" | " " { event.prevent_default() },
      capture: true,
    )
  }

  <dialog.Dialog aria-label="Paused" on.close={game.resume()}>
    <h2>"Paused"</h2>
    <p>"The gate is being held. This never happens in real life."</p>
    <footer>
      <button on.click={game.dress_again()}>"Change the order"</button>
      <button on.click={game.start_again()}>"Start over"</button>
      <button class="primary" autofocus on.click={game.resume()}>"Keep going"</button>
    </footer>
  </dialog.Dialog>
}
