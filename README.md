# Wearing the Whole Suitcase

To avoid a baggage fee, a traveler has put on all thirty things she owns. You choose the order, and
then waddle, slide, roll, bounce and glide her through an airport before the gate closes.

It's a web page in HTML and SVG, written in Stet. Stet's pages are experimental, and this one has
only been tried in Chromium. It needs Node 22.15 or later.

    stet run --watch    # serves it at http://127.0.0.1:8080
    stet test           # runs the tests
    stet prove          # proves the claims
    stet release        # writes the site to site/dist

## How to play

Pick one of three flights or the world tour, read the route, and drag the layers into order. Undo goes
back through that flight's orders, as far as a change in another tab, and doesn't outlast a reload.
Then run, with the buttons on the screen or with these keys:

- **→** or **D** runs, and **←** or **A** goes back.
- **↑**, **W** or **Space** hops, at most four times a second.
- **↓** or **S** peels off the outermost layer, which lies where it falls unless she puts it back on.
- **E** puts on the last garment that she dropped, one for each press, however long it's held.
- **Escape** pauses or resumes, once for each press, however long it's held. Leaving the window
  pauses too.

Pause and the sound button act once for each tap, as the finger lifts, whatever else is held.

**The tap that starts a run never costs her a garment.** For the first half second of a new run, a touch
or a click on the five buttons does nothing, and doesn't start the clock. A finger or the mouse that's
still holding Back, Run or Hop then counts from that moment. The keys work at once, and resuming from a
pause has no wait, even within that half second.

Slick things slide, wool clings to slopes and walls, padding bounces, skirts and dresses glide from
the top of stairs, and cotton keeps her cooler. Running and hopping heat her, and faster the more
she has on. At 100% she can't move until she peels a layer or is down to 60%, which takes under five
seconds. The scanners and the plane's door are narrower than she is, so something always has to go.

Put on takes back the last garment that she dropped in this run, and no other, even a nearer one. It
becomes her outermost layer, costs nothing, and leaves the one before it as the last. It has to lie
within 3 m of her feet, in a straight line, and she mustn't have wilted. Struggling into it heats her
by all that peeling it can cool her, up to 100%, where she wilts. When she can't put anything on, the
button is dimmed and a press does nothing, so it doesn't start the clock either.
Heat over 100% is forgotten and each peel revives her, so Peel and Put on in turn can keep her going
at full heat.

**She's never past a doorway that's narrower than she is.** That must always hold, so once her middle
has reached a doorway, she can't put on a garment that would make her too wide for it, however near it
lies. Short of that she can, and the doorway nudges her back if she needs the room.

The picture pulls back as she bounces or glides, to keep her and the floor below her between the tip
and the buttons. Where a screen is too small for both, it keeps her and cuts off the floor.

A hop throws wool off whatever it's climbing. So while Hop is held in wool, the tip on an escalator,
an elevator or luggage says to let go, unless it says to peel or that she's too hot. No other fabric
gets that tip, since hopping often helps them.

Boarding earns one star. She gets two if what she dropped is worth less than twice the fee, and
three if it's worth less than the fee. Stars that she hasn't earned are hollow. A garment that's
peeled inside the plane's door is lost property like any other. A single flight's suggested order is good
for two stars. Your orders and best boardings are kept in the browser. Every sum of $1,000 or more has
its comma.

**No message keeps you from setting off.** None covers "Run for the gate" or the run's five buttons. Where
that button is at the foot of the window, messages go above it. The warning that changes couldn't be
saved has a row of its own on each screen. In a run the picture makes room for it, and in a tiny window
so does the card of her layers.

The list of layers marks the last one that each doorway takes, with her width once it's off. If none
need go, the doorway's forecast is "She fits."

## The world tour

The fourth tile is five connecting flights, where what she leaves behind stays lost. She boards at
Dublin, Cairo, Mumbai, Tokyo and Lima, and flies home.

- **Routes.** A tour's number, from 1 to 9999, alone settles its routes. Type one, or let "New tour"
  draw another. Each airport has four different stretches, with a scanner between two of them, and
  then the gate. No two airports of a tour have the same four. Each allows 80 seconds, and she starts
  cool.
- **Doorways.** The scanner is 10 cm narrower than she arrives, and the plane's door 25 cm narrower,
  but neither is under 64 cm.
- **Dressing.** You reorder just what she's still wearing. Dublin starts in the suggested order, and
  later airports as she boarded. Undo stops at the last boarding or restart.
- **Suggest** gives each stretch in turn its fabric, if she has that left in something worth $60 or
  less, and gives the doorways what's cheapest for its bulk. Where a fabric is first needed after the
  scanner, it leaves her one such garment past the scanner, even if dearer things go in its place. If
  she couldn't fit with one of each of those fabrics on, the scanner just takes what's cheapest.
- **Suggest's limits.** It doesn't look for the best order, or make one garment serve two stretches, and
  it saves nothing for the routes to come, which you can read. It goes by the forecast, so a tip to peel
  on the way, as when she's too hot, can still take a garment that it saved.
- **Running.** Dropped shows the tour's total, and no tip offers a peel to reach a fabric for more
  than $60. She's still told to peel, at any price, if she's too wide, too hot or too slippery.
- **Boarding is final.** After a missed flight, Start over, Change the order or a reload in mid-run,
  she's back at that airport in what she arrived in, and that attempt's drops are forgotten.
- **Home.** The fee is $300. Stars go by all that she dropped, and come only after Lima. Each number
  keeps its best finish, timed as the five boardings together. A finished tour stays on show, with
  its photos, until it's restarted.
- **Saving.** The browser keeps one tour, with its order. "Restart tour" or a change of number starts
  again at Dublin, and asks first if she has boarded a flight and isn't home yet. A damaged tour starts
  again at Dublin, under its own number, or as number 1 if it can't be read at all.
- **Two tabs.** If another tab has boarded, restarted or changed the number since a run began, that
  run's boarding changes nothing, and its report says so. Start over and "Run it again" then go back
  to the tour as it now stands.

These must always hold:

- Each of the thirty garments is either worn or listed once, at the airport and spot where it fell.
  What's listed for a boarded flight never changes.
- No tour is a dead end. Whatever she arrives in, even the leotard alone, the flight can be caught.

## The rules, and how they're checked

The rules below are proved, for any order and any play, apart from what each calls only tested. They
share two gaps:

- **The page's use of a rule is only tested:** that it applies the rule at the right moment, to the
  right order, flight or tour, and then shows and saves the answer. The two rules that begin "The page"
  are the exceptions.
- **The physics is only tested:** how she really moves, and where the floors, the doorways and the
  plane are.

### Dressing

- **She sets off in every garment that a tour hasn't lost,** once each, in the chosen order. Moving a
  layer leaves the others in order. A single flight's order reads back from its saved names, with all
  thirty.
- **Undo takes back one change,** just when the order is still as that change left it. The earlier
  changes can then be undone too.
- **A doorway's forecast is the fewest layers that let her fit.** She's too wide with the marked layer
  on, and fits without it. The forecast's price is only tested.

### Running

- **Only the outermost garment can come off,** and the rest stay in order. Nothing but Peel and Put on
  changes what she's wearing during a run.
- **Put on works just when all of these hold:** the run is under way, she hasn't wilted, the last
  garment that she dropped in this run is within 3 m of her feet, and with it on she'd fit every doorway
  that her middle has reached. Otherwise it changes nothing.
- **A garment that she puts back on costs nothing.** It becomes her outermost, is listed nowhere, and
  comes off the total dropped. Her other layers and drops stay as they were.
- **The page peels or puts on only at a press** of Peel or Put on, and one layer at most for each
  press. Which keys and buttons those are, and that a tap or a hold is just one press, are only tested.
- **Her grip and bounce are those of the outermost garment,** or of her leotard once all thirty are off.
  The inner layers affect her motion only through her width and whether she has wilted. More grip means
  harder starts and stops, and more bounce means faster hops and rebounds. Just wool clings, just floaty
  things glide, and just slick things have the high top speed. That's proved of the figures that the
  physics is given.
- **Her width is 64 cm plus the bulk of the layers still on,** and she moves as a ball of that width.
  Every peel makes her narrower and changes her grip.
- **Every garment is either worn or listed as dropped,** and never both or twice. It's listed at her
  distance from the entrance when it came off, rounded down to a centimeter, and stays so unless she
  puts it back on. That distance is proved for the first 10 km. That she stays inside the terminal, and
  the name of the place, are only tested.
- **Hopping heats her, and so does running outside the cold air,** at rates that rise with warmth. Put
  on heats her too, up to 100%. She wilts at 100%, and the controls don't move her until she's down to
  60% or peels a layer, which always cools her. All the amounts are only tested, including that Put on
  heats her by as much as a peel can cool her. So are two things that these proofs assume: that her heat
  stays from 0 to 100%, and that the game moves in steps of 1 to 50 ms.
- **She boards just when she reaches the plane before the gate closes.** A run that's over never
  changes, and a frame that takes no time doesn't change a run.
- **A peel to reach a fabric is worth a tip** just when that fabric is one to three layers down, and on
  a tour the layers over it cost $60 at most. That the tips go by this is only tested.
- **The tip says to let go of Hop** just while Hop is held in wool, on an escalator, an elevator or
  luggage, and Peel isn't called for. That assumes that none of those has a doorway, and none does.
  Holding Hop never changes a tip to peel or that she's too hot, and never lights up Peel.
- **Whenever the camera moves, it takes in** everything from 64 cm above her ball down to the floor below
  her. That it moves with every frame, and that all this fits between the tip and the buttons, are only
  tested.

### Scoring

- **Stars come only from boarding a single flight, or a tour's fifth.** That earns one. It's two just
  when all that she dropped is worth less than twice the fee, and three just when it's worth less than
  the fee.
- **A best is replaced** just by a cheaper one, or one that's as cheap and quicker. A run can set a best
  just when it earns stars. The price and the time that are entered for it are only tested.

### The tour

- **Every garment is either worn or listed at one airport,** and never both or twice. She boards at the
  airports in order, and each boarding lists just that run's drops, which never change afterward.
- **A boarding counts just when the tour hasn't moved on** since the run began: it has the same number,
  airport, losses and count of restarts. Otherwise it changes nothing. That a missed flight never counts
  as a boarding, and that the page counts every restart and goes by the newest saved tour, are only
  tested.
- **The scanner is 10 cm narrower than she arrives, and the door 25 cm,** down to 64 cm. That each
  airport goes by the right width for her is only tested.
- **A damaged tour is never patched up.** A save opens just as it's written, or else at Dublin in all
  thirty, without asking. That's checked each time that one is opened. Which saves count as damaged,
  and that a sound one never does, are only tested.
- **The page restarts a tour for the player** only if it isn't partway, or after a yes. What counts as
  partway is only tested.

The two rules that begin "The page" rest on Stet's experimental model of a page. Only the rule about a
damaged tour depends on a check at run time.

### Only tested

- The motion. Every garment's start, stop, hop and bounce is measured over several inner layers, and
  reordering the inner layers leaves a run exactly the same.
- Under generated steering, peeling and putting on, at any width and through whole runs, she stays out
  of floors and walls to within a millimeter, and is never past a doorway that's narrower than she is.
  Her heat stays between 0 and 100%, and what she wore and dropped agrees with a plain list.
- Wherever she is, one tap on Hop is one hop at most, and a wilt lasts under five seconds.
- Every doorway is narrower than she is at the start, unless she arrives in just her leotard. She
  ducks for one that she only just fits, so that no part of her is drawn in the wall above it, in any
  fabric and however she's turned.
- The routes of all 9,999 tours have the right shape, and no two tours have the same ones.
- No tour is a dead end. In her leotard she catches the flight on each of the 1,080 possible routes,
  in under 73 seconds, and she can peel down to that at check-in. Suggest and the tips catch every
  flight of tours 1 to 100.
- For 10,000 drawn outfits and airports, Suggest leaves her the fabrics to come whenever she can fit the
  scanner in them, and departs from the thriftiest order only for that.
- Under generated steps from two tabs, a tour agrees with plain lists of what's worn and lost. Two
  whole tours are played through the page, and a tour's first and last screens fit 320 px.
- A simple autopilot catches each flight with two stars in the suggested order, and with three in a
  better one. Given time, it crosses every terminal in the leotard alone. A player who does just what
  the tips say gets two stars too, and in any wool loses no time by holding Hop until told to let go.
- What the page shows and does: the list, the forecasts, the gauges, the drawing, the boarding photo
  and its layout by her width, the lost property list, the keys, touch, pausing and saving. A
  keyboard reaches all that the tooltips say, and a run starts with nothing covered at seven sizes
  from 320 px up. At seven sizes, each of the five buttons is at least 48 px each way. At ten widths,
  "Your best yet" is off her in every photo.
- At 45 sizes from 320x320 up, three toasts and the warning about saving can all be read at once, and
  none covers "Run for the gate". The warning covers nothing in a run, nor the report's buttons.
- Under generated steering the camera keeps her in view and never jerks. Through Lisbon's bounces and
  its glide, she and the floor are uncovered in every frame at 1280x800. Ten other sizes take turns
  at those frames, and the five small ones need only show her. A tip or a gauge that changes doesn't
  move the picture.
- However a run begins, none of the five buttons takes a tap or a click in its first half second, and
  the keys work.
- Pause and the sound button act once for a finger, the mouse or Enter, with another finger, the mouse or
  a key held, and whichever lifts first. Lifting presses nothing in the pause dialog.
- A held Escape or Space neither opens nor closes the pause dialog by repeating, wherever the focus is.
- A long gap between frames counts as a tenth of a second. A second tab can't change a run that's
  under way, and "Run it again" and "Start over" repeat that run's flight and order, unless its tour
  has moved on.

Nobody has listened to the sounds, and the time limits were set by the autopilot's times and not by
watching people play.

## The code

It's all in site/src, with each file's tests beside it.

- The rules have no vars or views. `garments`, `packing`, `history`, `outfit` and `trip` have those
  above, `terminal` and `flights` have the routes, and `handling`, `body` and `heat` have the physics.
- A `booking` is a single flight or one of a tour's. The tour's rules are in `airports`, `routes`,
  `suggestion`, `tour` and `saved_tour`.
- `coach` picks the tip, and `camera` and `pose` shape the picture. None of them affects the run.
- The state is in `game`, `closet`, `logbook`, `records` and `sound`.
- screens/ has the three screens, and art/ has the drawings.

The page uses Stet's look, sortable list, data table, tabs, dialog, toasts, notices, tooltips and
icons. It leaves out widgets/shortcuts, which runs a command at each press, where steering has to know
which keys are being held.
