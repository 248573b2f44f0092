// The buttons along the bottom of the run, which also show which keys to use.
import icons { Icon }

import ../art/clothes { FabricTag, GarmentIcon }
import ../game
import ../garments { Garment }
import ../input { Command }
import ../score { dollars }

pub view Pad(worn: [Garment], says_peel: Bool, can_put_on: Bool) {
  <div class="pad">
    <div class="keys">
      <PadButton command={:back} label="Back" hint="←">
        <Icon name={icons.chevrons_left}/>
      </PadButton>
      <PadButton command={:forward} label="Run" hint="→">
        <Icon name={icons.chevrons_right}/>
      </PadButton>
    </div>
    <Stack worn={worn}/>
    <div class="keys">
      <PadButton command={:put_on} label="Put on" hint="E" is_disabled={not can_put_on}>
        <Icon name={icons.undo_2}/>
      </PadButton>
      <PadButton command={:hop} label="Hop" hint="↑"><Icon name={icons.chevrons_up}/></PadButton>
      <PadButton
        command={:peel}
        label="Peel"
        hint="↓"
        is_urged={says_peel}
        is_disabled={worn.is_empty()}
      >
        <Icon name={icons.shirt}/>
      </PadButton>
    </div>
  </div>
}

pub view PadButton(
  command: Command,
  label: Str,
  hint: Str,
  is_urged: Bool = false,
  is_disabled: Bool = false,
  children: view(),
) {
  <button
    class="plain key"
    class.held={game.input.holds(command)}
    class.urged={is_urged and not is_disabled}
    aria-label={label}
    disabled={is_disabled}
    on.pointerdown={if event.button == 0 { game.press(:pointer(event.id), command) }}
    // With a move handler, the button hears of a release even after the pointer has slid off it.
    on.pointermove={}
    on.pointerup={game.release(:pointer(event.id))}
    on.pointercancel={game.release(:pointer(event.id))}
    // The click that a browser makes of a touch would cancel one that the mouse has begun on Pause.
    on.touchend.prevent={}
    on.contextmenu.prevent={}
    on.keydown.enter={if not event.repeat { game.press(:key(event.code), command) }}
  >
    children()
    <span>{label}</span>
    <kbd>{hint}</kbd>
  </button>
}

// What she has outermost, and the next few layers under it.
view Stack(worn: [Garment]) {
  <div class="stack-card">
    if worn.first() is some(outer) {
      <div class="outermost">
        <GarmentIcon garment={outer}/>
        <div>
          <b>{outer.label}</b>
          <span><FabricTag fabric={outer.fabric}/><small>{dollars(outer.price)}</small></span>
        </div>
      </div>
      <ol aria-label="Next layers">
        for garment in worn[1..min(worn.size, 4)] {
          <li aria-label={garment.label}>
            <GarmentIcon garment={garment}/>
            <span class="fabric fabric-{garment.fabric.name}">{garment.fabric.knack}</span>
          </li>
        }
      </ol>
    } else {
      <div class="outermost">
        <div><b>"Just her leotard"</b><small>"That one stays on."</small></div>
      </div>
    }
  </div>
}
