# Wearing the Whole Suitcase

To avoid a baggage fee, a traveler has put on all thirty things she owns. You choose the order, and
then waddle, slide, roll, bounce and glide her through an airport before the gate closes.

It's a web page in HTML and SVG, written in Stet. Stet's pages are experimental, and this one has
only been tried in Chromium. It needs Node 22.15 or later.

    stet run --watch    # serves it at http://127.0.0.1:8080
    stet test           # runs the tests
    stet prove          # proves the claims
    stet release        # writes the site to site/dist

## How to play

Pick one of three flights or the world tour, read the route, and drag the layers into order. Undo goes
back through that flight's orders, as far as a change in another tab, and doesn't outlast a reload.
Then run, with the buttons on the screen or with these keys:

- **→** or **D** runs, and **←** or **A** goes back.
- **↑**, **W** or **Space** hops, at most four times a second.
- **↓** or **S** peels off the outermost layer, which lies where it falls unless she puts it back on.
- **E** puts on the last garment that she dropped, one for each press, however long it's held.
- **Escape** pauses or resumes, once for each press, however long it's held. Leaving the window
  pauses too.

Slick things slide, wool clings to slopes and walls, padding bounces, skirts and dresses glide from
the top of stairs, and cotton keeps her cooler. Running and hopping heat her, and faster the more
she has on. At 100% she can't move until she peels a layer or is down to 60%, which takes under five
seconds. The scanners and the plane's door are narrower than she is, so something always has to go.

Put on takes back the last garment that she dropped in this run, and no other, even a nearer one. It
becomes her outermost layer, costs nothing, and leaves the one before it as the last. It has to lie
within 3 m of her feet, in a straight line, and she mustn't have wilted. Struggling into it heats her
by all that peeling it can cool her, up to 100%, where she wilts. When she can't put anything on, the
button is dimmed and a press does nothing, so it doesn't start the clock either.

**She's never past a doorway that's narrower than she is.** That must always hold, so once her middle
has reached a doorway, she can't put on a garment that would make her too wide for it, however near it
lies. Short of that she can, and the doorway nudges her back if she needs the room.

The picture pulls back as she bounces or glides, to keep her and the floor below her between the tip
and the buttons. Where a screen is too small for both, it keeps her and cuts off the floor.

A hop throws wool off whatever it's climbing. So while Hop is held in wool, the tip on an escalator,
an elevator or luggage says to let go, unless it says to peel or that she's too hot. No other fabric
gets that tip, since hopping often helps them.

Boarding earns one star. She gets two if what she dropped is worth less than twice the fee, and
three if it's worth less than the fee. Stars that she hasn't earned are hollow. A garment that's
peeled inside the plane's door is lost property like any other. A single flight's suggested order is good
for two stars. Your orders and best boardings are kept in the browser.

The list of layers marks the last one that each doorway takes, with her width once it's off. If none
need go, the doorway's forecast is "She fits."

## The world tour

The fourth tile is five connecting flights, where what she leaves behind stays lost. She boards at
Dublin, Cairo, Mumbai, Tokyo and Lima, and flies home.

- **Routes.** A tour's number, from 1 to 9999, alone settles its routes. Type one, or let "New tour"
  draw another. Each airport has four different stretches, with a scanner between two of them, and
  then the gate. No two airports of a tour have the same four. Each allows 80 seconds, and she starts
  cool.
- **Doorways.** The scanner is 10 cm narrower than she arrives, and the plane's door 25 cm narrower,
  but neither is under 64 cm.
- **Dressing.** You reorder just what she's still wearing. Dublin starts in the suggested order, and
  later airports as she boarded. Undo stops at the last boarding or restart. Suggest gives each
  stretch its fabric, if she still has that in something worth $60 or less. It saves nothing for the
  routes to come, which you can read.
- **Running.** Dropped shows the tour's total, and no tip offers a peel to reach a fabric for more
  than $60. She's still told to peel, at any price, if she's too wide, too hot or too slippery.
- **Boarding is final.** After a missed flight, Start over, Change the order or a reload in mid-run,
  she's back at that airport in what she arrived in, and that attempt's drops are forgotten.
- **Home.** The fee is $300. Stars go by all that she dropped, and come only after Lima. Each number
  keeps its best finish, timed as the five boardings together. A finished tour stays on show, with
  its photos, until it's restarted.
- **Saving.** The browser keeps one tour, with its order. "Restart tour" or a change of number starts
  again at Dublin, and asks first if she has boarded a flight and isn't home yet. A damaged tour starts
  again at Dublin, under its own number, or as number 1 if it can't be read at all.
- **Two tabs.** If another tab has boarded, restarted or changed the number since a run began, that
  run's boarding changes nothing, and its report says so. Start over and "Run it again" then go back
  to the tour as it now stands.

These must always hold:

- Each of the thirty garments is either worn or listed once, at the airport and spot where it fell.
  What's listed for a boarded flight never changes.
- No tour is a dead end. Whatever she arrives in, even the leotard alone, the flight can be caught.

## The rules, and how they're checked

These are proved, for any order and any play. Each says where its proof stops.

- **She sets off in every garment that a tour hasn't lost, once each,** in the order that the trip is
  given. Moving a layer leaves the others in order, and a single flight's saved names read back as its
  order, with all thirty. That the page hands over the order on the screen, by way of the browser's
  storage, is only tested.
- **A change to an order can be undone** just while the order is as that change left it, and the
  earlier changes are then still there to undo. That the page records every change, and asks about
  the order on the screen, is only tested.
- **Only the outermost garment can come off.** A peel leaves the rest in order, and nothing else in
  a trip but Put on changes what she's wearing. The page peels only on a press of Peel, and puts on only
  at a press of Put on, from a key or a button, and then one layer at most. Which keys and buttons those
  are, that holding one doesn't repeat, and that the page keeps to one trip through a run and its
  pauses, are only tested.
- **Put on works** just when the run is under way, she hasn't wilted, the last garment that she dropped
  in it is within 3 m of her feet, and with that on she'd fit every doorway that her middle has reached.
  Otherwise it leaves the trip as it was. That garment becomes her outermost, is listed nowhere and
  comes off the total dropped, and the other layers and entries stay as they were. It heats her by the
  figure that a peel of it cools her by, up to 100%, where she wilts. That figure, where the floor and
  the doorways are, how she's moved to make room, and the dimming of the button, are only tested.
- **Her grip and bounce are those of the outermost garment.** With all thirty off, they're those of
  her leotard, which stays on. Each step of her motion is worked out from that garment's grip, bounce
  and fabric, and sees the other layers only as her width and whether she has wilted. More grip means
  more traction and friction, and more bounce means a faster hop and rebound. Just wool clings, just
  floaty things glide, and just slick things have the high top speed. What the physics makes of those
  figures, and that nothing but those steps, a peel and Put on moves her, are only tested.
- **Her width is 64 cm plus the bulk of the layers still on,** and her body moves as a ball of that
  width. Every peel makes her narrower and changes her grip. How wide she's drawn is only tested.
- **Every garment is either worn or listed as dropped,** and never both or twice. It's listed at her
  body's distance from the entrance when it came off, rounded down to a centimeter, and that entry
  never changes, unless Put on removes it. The distance is proved for the first 10 km. That she stays
  inside the terminal, and the naming of the place, are only tested.
- **She boards just when she reaches the plane before the gate closes,** and a trip that's over never
  changes. Where the plane is, and that the clock keeps real time, are only tested.
- **A single flight's boarding earns one star, and so does a tour's fifth.** It's two just when the
  prices of all that she dropped add up to less than twice the fee, and three just when they add up to
  less than the fee. Nothing else earns any.
- **A best is replaced** just by a cheaper one, or one that's as cheap and quicker. A run has a record
  to enter just when it earns stars. That the page enters the right figures, under the right flight or
  number, is only tested.
- **All through a tour, every garment is either worn or listed at one airport,** and never both or
  twice. She boards at the airports in order, each boarding lists just that run's drops, and it never
  changes afterward. That a tour reads back from storage as it was saved is only tested.
- **A run's boarding counts** just when the tour has the number, the airport, the losses and the count
  of restarts that the run began with, and otherwise changes nothing. Every restart raises that count.
  That the page goes by the newest saved tour is only tested.
- **A saved tour opens just as it's written, or else at Dublin in all thirty.** Which saves count as
  damaged is only tested.
- **The page restarts a tour** only after finding that it isn't partway, or after a yes. What counts
  as partway is only tested.
- **A tour's scanner is 10 cm, and its door 25 cm, under the width that they're given,** down to
  64 cm. That they're given the width that she arrives at is only tested.
- **A peel to reach a fabric is worth offering** just when that's one to three layers down, and on a
  tour those cost $60 at most. That the tips go by this is only tested.
- **Every hop heats her,** and so does running outside the cold air, while she's under 100%. That's
  proved for a step of 1 to 50 ms. Both rates rise with the warmth that they're given. A peel cools
  her and revives her. Otherwise she wilts at 100% and stays so down to 60%, and meanwhile the
  controls don't move her. The amounts are only tested, and so are the two things that these proofs
  take for granted: the length of the game's steps, and that her heat stays in its range.
- **The tip says to let go of Hop** just while Hop is held in wool, on an escalator, an elevator or
  luggage, and Peel isn't called for. That's proved for a stretch with no doorway, and none of those
  has one. Holding Hop changes no tip to peel or that she's too hot, and never lights up Peel. Which
  keys and buttons hold Hop, and that the page tells the coach, are only tested.
- **After each frame, the camera reaches** from 64 cm above her ball down to the floor straight below
  her. That she's drawn within that height, where the floor is, and that the page fits it all between
  the tip and the buttons, are only tested.
- A frame that takes no time changes nothing.
- The number of layers forecast for a doorway is the fewest that lets her fit. She's too wide with
  the marked layer on, and fits without it. That the page asks about the right doorway, and the price
  that it gives, are only tested.

The claims about presses and restarts rest on Stet's experimental model of a page. The rule about a
saved tour holds because it's checked each time that one is opened. No other is left to a check at run
time.

These are only tested:

- The motion. Every garment's start, stop, hop and bounce is measured over several inner layers, and
  reordering the inner layers leaves a run exactly the same.
- Under generated steering, peeling and putting on, at any width and through whole runs, she stays out
  of floors and walls to within a millimeter, and is never past a doorway that's narrower than she is.
  Her heat stays between 0 and 100%, and what she wore and dropped agrees with a plain list.
- Wherever she is, one tap on Hop is one hop at most, and a wilt lasts under five seconds.
- Every doorway is narrower than she is at the start, unless she arrives in just her leotard. She
  ducks for one that she only just fits, so that no part of her is drawn in the wall above it, in any
  fabric and however she's turned.
- The routes of all 9,999 tours have the right shape, and no two tours have the same ones.
- No tour is a dead end. In her leotard she catches the flight on each of the 1,080 possible routes,
  in under 73 seconds, and she can peel down to that at check-in. Suggest and the tips catch every
  flight of tours 1 to 100.
- Under generated steps from two tabs, a tour agrees with plain lists of what's worn and lost. Two
  whole tours are played through the page, and a tour's first and last screens fit 320 px.
- A simple autopilot catches each flight with two stars in the suggested order, and with three in a
  better one. Given time, it crosses every terminal in the leotard alone. A player who does just what
  the tips say gets two stars too, and in any wool loses no time by holding Hop until told to let go.
- What the page shows and does: the list, the forecasts, the gauges, the drawing, the boarding photo
  and its layout by her width, the lost property list, the keys, touch, pausing and saving. A
  keyboard reaches all that the tooltips say, and a run starts with nothing covered at seven sizes
  from 320 px up. At seven sizes, each of the five buttons is at least 48 px each way. At ten widths,
  "Your best yet" is off her in every photo.
- Under generated steering the camera keeps her in view and never jerks. Through Lisbon's bounces and
  its glide, she and the floor are uncovered in every frame at 1280x800. Ten other sizes take turns
  at those frames, and the five small ones need only show her. A tip or a gauge that changes doesn't
  move the picture.
- A held Escape or Space neither opens nor closes the pause dialog by repeating, wherever the focus is.
- A long gap between frames counts as a tenth of a second. A second tab can't change a run that's
  under way, and "Run it again" and "Start over" repeat that run's flight and order, unless its tour
  has moved on.

Nobody has listened to the sounds, and the time limits were set by the autopilot's times and not by
watching people play.

## The code

It's all in site/src, with each file's tests beside it.

- The rules have no vars or views. `garments`, `packing`, `history`, `outfit` and `trip` have those
  above, `terminal` and `flights` have the routes, and `handling`, `body` and `heat` have the physics.
- A `booking` is a single flight or one of a tour's. The tour's rules are in `airports`, `routes`,
  `suggestion`, `tour` and `saved_tour`.
- `coach` picks the tip, and `camera` and `pose` shape the picture. None of them affects the run.
- The state is in `game`, `closet`, `logbook`, `records` and `sound`.
- screens/ has the three screens, and art/ has the drawings.

The page uses Stet's look, sortable list, data table, tabs, dialog, toasts, tooltips and icons. It
leaves out widgets/shortcuts, which runs a command at each press, where steering has to know which
keys are being held.
