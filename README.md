# Wearing the Whole Suitcase

To avoid a baggage fee, a traveler has put on all thirty things she owns. You choose the order, and
then waddle, slide, roll, bounce and glide her through an airport before the gate closes. Some
layers have to come off on the way, and the less she leaves behind, the more stars you get.

There are three single flights and a world tour. The game is a web page in HTML and SVG, written in
Stet. Stet's pages are experimental, and this one has only been tried in Chromium.

## Your first flight

With Stet and Node 22.15 or later, run `stet run --watch` in this folder, and open
http://127.0.0.1:8080. Steer with the five buttons on the screen, or with these keys:

- **→** or **D** runs, and **←** or **A** goes back.
- **↑**, **W** or **Space** hops.
- **↓** or **S** peels off a layer, and **E** puts it back on.
- **Escape** pauses or resumes.

A tip on the screen says what to do next. Follow the tips to Lisbon:

1. Leave Lisbon chosen, in the suggested order, and press "Run for the gate".
2. Hold → until she boards.
3. At "Peel 1 layer ($18) to reach something that clings!", press ↓.
4. At "She's 5 cm too wide for Security. Peel!", press ↓.
5. At "Hold Hop", hold ↑.
6. At "Peel 1 layer ($26) to reach something that glides!", let go of ↑ and press ↓.
7. At "She's 11 cm too wide for Gate 7. Peel!", press ↓ three times.

The report says "She made it!", with two stars and $90 dropped. For three, press "Change the order"
and drag cheaper, bulkier things to the top.

## The rules

### What must always hold

- Only the outermost garment can come off, and it alone sets her grip and bounce. Once all thirty
  are off, her leotard sets them.
- Her width is 64 cm plus the bulk of the layers still on.
- Every garment is either worn or listed once, at the airport and spot where it fell, even inside
  the plane's door. What's listed for a boarded flight never changes.
- She's never past a doorway that's narrower than she is.
- No tour is a dead end. Whatever she arrives in, the flight can be caught.
- The tap that starts a run never costs her a garment.
- No message covers "Run for the gate" or the five buttons.

### Dressing

- She sets off in everything that a tour hasn't lost, in the order that you chose.
- A doorway's forecast gives the fewest layers that let her fit, or says "She fits." The list marks
  the last of them, with her width once it's off.
- Undo goes back through that flight's orders, as far as a change in another tab, a reload, or a
  tour's last boarding or restart.

### Moving

- Slick things slide, wool clings to slopes and walls, padding bounces, skirts and dresses glide
  from the top of stairs, and cotton keeps her cooler.
- More grip means harder starts and stops, and more bounce means faster hops and rebounds. She hops
  at most four times a second.
- Every doorway is narrower than she starts, unless she's in just her leotard. Every peel makes her
  narrower and changes her grip.
- She boards if she reaches the plane before the gate closes. A long gap between frames counts as a
  tenth of a second.

### Heat

- She starts cool. Hopping heats her, and so does running outside a walkway's cold air, faster the
  more warmth she has on.
- At 100% she wilts. She can't move until she peels a layer, which always cools her, or is down to
  60%, which takes under five seconds.
- Putting a garment on heats her by all that peeling it can cool her, up to 100%. So Peel and Put on
  in turn can keep her going at full heat.

### Put on

Put on takes back the last garment that she dropped in this run, and no other. That becomes her
outermost, costs nothing, and leaves the one before it as the last. Three conditions have to hold,
or else the button is dimmed and a press doesn't even start the clock:

- The run is under way, and she hasn't wilted.
- The garment lies within 3 m of her feet, in a straight line.
- With it on, she'd fit every doorway that her middle has reached. One that's still ahead nudges her
  back if she needs the room.

### Stars and bests

- Boarding a single flight, or a tour's fifth, earns one star. She gets two if all that she dropped
  is worth less than twice the fee, and three if it's worth less than the fee. Unearned stars are
  hollow.
- The browser keeps your orders, and a best for each single flight and tour number. Only a run that
  earns stars sets a best, by being cheaper, or as cheap and quicker. A tour's time is its five
  boardings together.

### Controls

- Peel, Put on and Escape act once for each press, however long it's held. Leaving the window pauses
  the run.
- For a new run's first half second, the five buttons ignore a touch or a click, which doesn't start
  the clock. One that's still holding Back, Run or Hop then counts from that moment. The keys work
  at once. A pause ends the wait, and resuming has none.
- Pause and the sound button act once for each tap, as the finger lifts, whatever else is held.
- Another tab can't change a run that's under way. "Start over" and "Run it again" repeat its flight
  and order.

### Tips and the screen

- A tip offers a peel to reach a fabric that's one to three layers down, and on a tour only for $60
  or less. She's told to peel at any price if she's too wide, too hot or too slippery.
- A hop throws wool off whatever it's climbing. So while Hop is held in wool, and no other fabric,
  the tip on an escalator, an elevator or luggage says to let go, unless it says to peel or that
  she's too hot.
- The picture pulls back to keep her and the floor below her between the tip and the buttons. Where
  a screen is too small for both, it cuts off the floor.
- Where "Run for the gate" is at the foot of the window, messages go above it. The warning that
  changes couldn't be saved has its own row on each screen. In a run the picture makes room for it,
  and in a tiny window it takes the place of the card of her layers.
- Every sum of $1,000 or more has its comma.

### The world tour

She boards at Dublin, Cairo, Mumbai, Tokyo and Lima, and flies home. What she leaves behind stays
lost, and Dropped shows the tour's total against one $300 fee.

- **A tour's number alone settles its routes.** Type one from 1 to 9999, or let "New tour" draw
  another. Each airport allows 80 seconds for four different stretches, a scanner between two of
  them, and the gate. No two airports of a tour have the same four.
- **The scanner is 10 cm narrower than she arrives,** and the plane's door 25 cm, but neither is
  under 64 cm.
- **Dublin starts in the suggested order,** and later airports as she boarded.
- **Suggest gives each stretch in turn its fabric,** if she has that in something worth $60 or less,
  and gives the doorways what's cheapest for its bulk. It saves one such garment of each fabric
  that's first needed after the scanner, even if dearer things go instead, unless she couldn't fit
  in those together.
- **Suggest doesn't look for the best order,** make one garment serve two stretches, or save for the
  routes to come, which you can read. A tip to peel on the way can still take a garment that it
  saved.
- **Boarding is final.** After a missed flight, "Start over", "Change the order" or a reload in
  mid-run, she's back at that airport in what she arrived in.
- **The browser keeps one tour,** with its order, and shows a finished one's photos until it's
  restarted. "Restart tour" or a change of number starts again at Dublin, and asks first if she's
  partway, having boarded a flight without getting home.
- **A damaged tour starts again at Dublin** without asking, under its own number, or as number 1 if
  it can't be read at all.
- **A tour has moved on** if another tab has boarded, restarted or changed the number since a run
  began. That run's boarding changes nothing, and its report says so. "Start over" and "Run it
  again" then go back to the tour as it stands.

## What's proved and what's tested

`stet prove` checks the proofs, and `stet test` runs the tests. The proofs hold for any order and
any play, but share two gaps:

- **The page's use of a rule is only tested:** that it applies the rule at the right moment, to the
  right order, flight or tour, and then shows and saves the answer. The two entries that begin "The
  page" are the exceptions, and rest on Stet's experimental model of a page.
- **The physics is only tested:** how she really moves, and where the floors, the doorways and the
  plane are.

### Proved

- **She sets off in the chosen order,** with each garment once. Moving a layer leaves the others in
  order, and a single flight's order reads back from its saved names, with all thirty.
- **Undo takes back one change,** just when the order is as that change left it, and earlier ones
  can then be undone.
- **A doorway's forecast and mark are exact.** Its price is only tested.
- **Only the outermost garment comes off,** and the rest stay in order. Nothing but Peel and Put on
  changes what she's wearing in a run.
- **The physics is given the right width, grip and bounce,** and inner layers affect her motion only
  through her width and wilting. In those figures, grip, bounce and a peel act as Moving says, and
  just wool clings, just floaty things glide, and just slick things have the high top speed.
- **Every garment is worn or listed once,** in a run and across a tour. Within the first 10 km it's
  listed at her distance from the entrance, rounded down to a centimeter, and stays so unless she
  puts it back on. The place's name, and that she stays inside the terminal, are only tested.
- **Put on works just when its three conditions hold,** and otherwise changes nothing. The garment
  becomes her outermost and leaves the list and the total, and her other layers and drops stay as
  they were.
- **The page peels or puts on only at a press** of Peel or Put on, and one layer at most. Which keys
  and buttons those are, and that a tap or a hold is one press, are only tested.
- **She heats, wilts at 100% and recovers at 60% or by a peel,** as Heat says. All other amounts are
  only tested, including Put on's. So are two things that these proofs assume: that her heat stays
  from 0 to 100%, and that the game moves in steps of 1 to 50 ms.
- **She boards just when she reaches the plane in time.** A run that's over never changes, and a
  frame that takes no time changes no run.
- **A peel to reach a fabric is worth a tip** just within its limits of depth and price. That the
  tips go by this is only tested.
- **The tip to let go of Hop follows its rule,** assuming that no climb has a doorway, and none
  does. Holding Hop never changes a tip to peel or that she's too hot, and never lights up Peel.
- **Whenever the camera moves, it takes in** everything from 64 cm above her ball to the floor below
  her. That it moves every frame, and that this fits between the tip and the buttons, are only
  tested.
- **Stars are earned, and bests set or replaced, just when the rules say.** The price and time that
  are entered are only tested.
- **A tour boards at its airports in order,** and each boarding lists just that run's drops, for
  good.
- **A boarding counts just when the tour's number, airport, losses and count of restarts are as the
  run found them,** and otherwise changes nothing. That a missed flight never counts, and that the
  page counts every restart and goes by the newest saved tour, are only tested.
- **A tour's doorways follow their rule.** That each airport goes by the right width for her is only
  tested.
- **A save opens just as it's written, or else at Dublin in all thirty.** This alone rests on a
  check at run time, each time that one is opened. Which saves count as damaged, and that a sound
  one never does, are only tested.
- **The page restarts a tour for the player** only if it isn't partway, or after a yes. What counts
  as partway is only tested.

### Only tested

Everything else is only tested.

- Every garment's start, stop, hop and bounce is measured over several inner layers, and reordering
  those leaves a run exactly the same. Wherever she is, one tap is one hop at most, and a wilt ends
  in time.
- In generated runs at any width, she stays out of floors and walls to within a millimeter, and
  behind narrow doorways. Her heat stays in range, and her layers and drops agree with a plain list.
- She ducks for a doorway that she only just fits, so none of her is drawn in its wall, in any
  fabric and however she's turned.
- An autopilot gets two stars on each single flight in the suggested order, and three in a better
  one. Given time, it crosses every terminal in the leotard. Following the tips gets two stars too,
  and no wool loses time by holding Hop until told to let go.
- All 9,999 tours have routes of the right shape, and no two have the same ones. In her leotard,
  which she can peel down to at check-in, she crosses each of the 1,080 routes in under 73 seconds.
  Suggest and the tips catch every flight of tours 1 to 100.
- For 10,000 drawn outfits and airports, Suggest saves the fabrics to come whenever they fit, and
  departs from the thriftiest order only for that.
- Under generated steps from two tabs, a tour agrees with plain lists. Two whole tours, and the
  first flight above, are played through the page.
- Tests read back the list, the forecasts, the gauges, the drawing, the reports, the photos and the
  lost property, and try the keys, touch, pausing and saving. A keyboard reaches all that the
  tooltips say.
- At seven sizes from 320 px up, a run starts with nothing covered, and the five buttons are at
  least 48 px each way. At ten widths, "Your best yet" is off her in every photo. A tour's first and
  last screens fit 320 px.
- At 45 sizes from 320x320 up, three toasts and the warning about saving can be read at once, clear
  of "Run for the gate". The warning covers nothing in a run, nor the report's buttons.
- In generated runs the camera keeps her in view and never jerks. Through Lisbon's bounces and
  glide, she and the floor are uncovered in every frame at 1280x800. Ten other sizes take turns at
  those frames, and the five small ones need only show her. A changing tip or gauge doesn't move the
  picture.
- The half second's wait is tried however a run begins. Pause and the sound button are tried by
  finger, mouse and Enter, with another finger, the mouse or a key held, whichever lifts first.
  Lifting presses nothing in the pause dialog, and a repeating Escape or Space neither opens nor
  closes it, wherever the focus is.

Nobody has listened to the sounds, and the time limits come from the autopilot and not from watching
people play.

## The code

It's all in site/src, and starts at `app.stet`. `stet release` writes the site to site/dist.

- The rules have no vars or views.
  - `garments`, `packing`, `history` and `outfit` have her clothes, and `terminal` and `flights` the
    routes.
  - A `trip` is one run for a `booking`, with its physics in `handling`, `body` and `heat`.
  - `input` has what's held down, and the half second's wait.
  - `ending` has the ways that a run ends, `verdict` their words, and `score` the money and stars.
  - `airports`, `routes`, `suggestion`, `tour` and `saved_tour` have the tour.
  - `coach` picks the tip, and `camera` and `pose` shape the picture, without affecting the run.
- The state is in `game`, `closet`, `logbook`, `records` and `sound`.
- screens/ has the three screens, and art/ has the drawings.
- Tests sit beside their files, and a trip's are in trips/, by subject. They share `autopilot`,
  `touring` and `trip.tests`, and the page tests share `playing`, `hands` and `player`.

Spec functions and models, such as `half_width` and `thriftiest`, must stay apart from the code that
they check.

The page uses Stet's look, sortable list, data table, tabs, dialog, toasts, notices, tooltips and
icons. It leaves out widgets/shortcuts, which acts on presses, where steering has to know which keys
are held.
