# Reviews

Nothing below is still open. The three bugs, the double tap and Pause's second finger are fixed. The owner
has settled the rest as it stands: Put on stays dimmed at a doorway that she'd no longer fit, Peel and Put
on in turn may keep her going at full heat, and a finished or damaged tour may restart without a question.

## 2027-01-09, at 5acf0fb, after Put on

**No bug found.**

### Tried

In Chromium, with real key, mouse and touch events, at sizes from 320 px up:

- Put on by key, mouse and a second finger, pressed twice, dimmed while it had the focus, around a
  pause and Start over, and on both sides of a scanner.
- Lisbon by the tips, and all of tour 1 with a reload partway. Its lists, totals, stars and best
  agreed, and "Your best yet" was off her.
- Odd tour numbers, six kinds of damaged save, a full storage, a held Enter on "Restart tour", and
  dragging a layer while another tab moved the tour on.
- Two tabs running for one flight. With boardings 0.7 s apart, the second was refused. When a script
  boarded both at the same instant, both reports said "Aboard" and the tour moved on by one flight.
  A person can't do that, since leaving a window pauses its run.

In tests that aren't committed:

- 2.6 million uses of Put on, in 2,500 erratic runs on all three flights and on tour routes. None left
  her in a floor or a wall, or past a doorway that's too narrow.
- Suggest and the tips on tours 101 to 2100. They caught every flight, the slowest in 69.8 s.

### For the owner to decide

1. **Put on is refused in a case that its ticket doesn't name.** To Lisbon, wear the wool sweater, the
   reindeer sweater and the scarf outermost. Peel two at Security, and step just into the scanner. The
   reindeer sweater is 81 cm away and she's cool, yet Put on is dimmed, and the tip says "She fits.
   Keep going!" README.md records the rule, which stops her from reaching back through a doorway for
   all that it took. Nothing on the page explains it: the first screen says only "From within 3 m she
   can put the last one back on".
2. **Put on lets her ignore the heat.** To Lisbon, wear the duvet over the wool sweater, and run until
   she wilts, at 75 m. Peel, keep holding Run, and tap E and then ↓ four times a second. She ran on to
   Security, 23 m and up the escalator, with no rest, and stood there in all thirty with $0 dropped.
   Heat over 100% is forgotten, and each peel revives her. She also handles like her second layer all
   the way, without paying for the first. It all follows from the ticket's rules.
3. **On a phone, a double tap on "Run for the gate" can peel a layer.** At 390x844 the run's buttons
   appear just where that button was. A second tap near its right end dropped the raincoat ($18) and
   started the clock, and one over Back, Run or Hop started the clock. Put on or Start over mends it.
   The end of a run has a short wait against such a tap, and the start has none.
4. **A tour can be lost for good without a question,** in two ways that README.md records. One click on
   "New tour" replaces a finished tour, with its photos and its lost property, and only its best is
   kept. And a damaged save, such as one with a garment named twice, goes from Mumbai back to Dublin.

### What's called proved

Five slips were planted together in a copy, and `stet prove` still passed: a peel that cools her by the
wrong amount, a missed flight that counts as a tour's boarding, a restart that isn't counted, a key
that presses twice, and a camera that skips frames. The committed code has none of them. README.md now
says that those things are only tested.

## 2027-01-09, at cc8a115, a second look

**Three bugs found,** none of which loses data.

### Bugs

1. **Suggest leaves a stretch without a fabric that she has.**
   - Input: with nothing saved, play tour 1 by Suggest and the tips. She reaches Lima in 13 layers,
     among them the yellow raincoat ($18). Lima's Misty corridor needs something slick, and comes after
     Security. Press Suggest.
   - Right: she crosses the corridor in the raincoat. README.md says that Suggest "gives each stretch
     its fabric, if she still has that in something worth $60 or less". It can be done: down parka,
     raincoat and flamenco skirt boards in 34.5 s with $218 dropped.
   - Seen: the order begins Hawaiian shirt, raincoat, overalls, flamenco skirt, and Security takes the
     first three. She crosses the corridor in the skirt, and boards in 48.5 s with $259 dropped.
   - Played that way, 32 of tours 1 to 100 have such a flight, where the scanner takes her last cheap
     garment of a fabric before the first stretch that needs it. On tour 11 it's the ski pants, before
     Lima's luggage.
2. **On a phone, Suggest and Shuffle hide "Run for the gate".**
   - Input: at 390x844, tap Shuffle, then Suggest, and then "Run for the gate".
   - Right: the run begins. That's the natural next tap, and it's the only way to set off.
   - Seen: "Back to the suggested order." lies over the button, hiding its label and all but its edge,
     and the tap does nothing. That lasts about five seconds, unless the message is closed. Shuffle's
     message covers it too, at 320x568, 360x740 and 430x932. With storage blocked, "Your changes
     couldn't be saved" covers it as well, and was still there after eight seconds.
3. **Two sums still lack their comma.**
   - Input: play tour 1 to Lima, peel everything at check-in, and board. Then go back to the flights.
   - Right: "$1,020" and "$1,320", as in the sums beside them. The last ticket called "$1320" wrong on
     the Dropped gauge.
   - Seen: the report says "left $1,320 of clothes around the world. The fee would have been $1020
     cheaper." The first screen says "Your best: $1320 dropped" and "Lost property: $1,320".

### For the owner to decide

- **Pause ignores a second finger.** At 390x664, hold Run and tap Pause with another finger. Nothing
  happens, and the clock runs on. It works once Run is let go. This was with emulated touch.

### Also tried, and sound

In Chromium, partly on the site that `stet release` writes:

- Dragging layers by mouse, touch and keyboard, to the end of the list, out of it, and given up midway.
  Then Undo back to the start, and a reload.
- The keys after each way out of a pause, and after Peel is dimmed under the focus. A held Enter on
  Pause, and a mouse that slides off Run.
- Where a double tap on "New tour" or "Restart tour" would land in the question, at eleven sizes, and
  that question left open while another tab chose a flight.
- Blocked storage, dark mode, a 24 px default font, and a finished tour's lost property on a phone.

In tests that aren't committed:

- Fourteen frame rates from 24 to 1,000 a second. By the tips, each single flight dropped the same and
  took the same time to within 0.8 s, and tours 1 to 40 missed no flight.
- 726 runs through a plane's door that she fits exactly, and 3,000 shuffled orders played by the tips.
  She never stuck in the door, or went over 14 s without getting further.
