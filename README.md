# Wearing the Whole Suitcase

To avoid a baggage fee, a traveler has put on all thirty things she owns. You choose the order, and
then waddle, slide, roll, bounce and glide her through an airport before the gate closes.

It's a web page in HTML and SVG, written in Stet. Stet's pages are experimental, and this one has
only been tried in Chromium. It needs Node 22.15 or later.

    stet run --watch    # serves it at http://127.0.0.1:8080
    stet test           # runs the tests
    stet prove          # proves the claims
    stet release        # writes the site to site/dist

## How to play

Pick one of three flights, read its route, and drag the layers into order. Then run, with the
buttons on the screen or with these keys:

- **→** or **D** runs, and **←** or **A** goes back.
- **↑**, **W** or **Space** hops.
- **↓** or **S** peels off the outermost layer, which stays where it falls.
- **Escape** pauses, and so does leaving the window.

Slick things slide, wool clings to slopes and walls, padding bounces, skirts and dresses glide from
the top of stairs, and cotton keeps her cooler. Running and hopping heat her, and faster the more
she has on. At 100% she can't move until she's down to 60% or peels a layer. The scanners and the
plane's door are narrower than she is, so something always has to go.

Boarding earns one star. She gets two if what she dropped is worth less than twice the fee, and
three if it's worth less than the fee. The suggested orders are good for two. Your orders and best
boardings are kept in the browser.

## The rules, and how they're checked

These are proved, for any order and any play:

- **She sets off in every garment, once each,** in the order that was chosen.
- **Only the outermost garment can come off.** A peel leaves the rest in order, and nothing else in
  a run changes what she's wearing.
- **Her grip and bounce are those of the outermost garment.** With all thirty off, they're those of
  her leotard, which stays on. How the two numbers turn into motion is only tested.
- **Her width is 64 cm plus the bulk of the layers still on.** Every peel makes her narrower and
  changes her grip.
- **Every garment is either worn or listed as dropped,** and never both or twice. It's listed at her
  distance from the entrance when it came off, and that entry never changes. Naming the place is
  only tested.
- The number of layers forecast for a doorway is the fewest that lets her fit.
- A boarding earns three stars just when the total given for what she dropped is less than the fee.
  Adding up that total is only tested.

These are only tested:

- The motion and the heat. Under generated steering she stays above the floor, and never passes a
  doorway that's narrower than she is.
- A simple autopilot catches each flight with two stars in the suggested order, and with three in a
  better one. Given time, it crosses every terminal in the leotard alone.
- What the page shows and does: the list, the forecasts, the gauges, the drawing, the boarding photo,
  the lost property list, the keys, touch, pausing and saving.

Nobody has listened to the sounds, and the time limits were set by the autopilot's times and not by
watching people play.

## The code

It's all in site/src, with each file's tests beside it.

- The rules have no vars or views. `garments`, `packing`, `outfit` and `trip` have those above,
  `terminal` and `flights` have the routes, and `handling`, `body` and `heat` have the physics.
- The state is in `game`, `closet`, `records` and `sound`.
- screens/ has the three screens, and art/ has the drawings.

The page uses Stet's look, sortable list, data table, tabs, dialog, toasts, tooltips and icons. It
leaves out widgets/shortcuts, which runs a command at each press, where steering has to know which
keys are being held.
