# Reviews

## 2027-01-09, at 5acf0fb, after Put on

**No bug found.**

### Tried

In Chromium, with real key, mouse and touch events, at sizes from 320 px up:

- Put on by key, mouse and a second finger, pressed twice, dimmed while it had the focus, around a
  pause and Start over, and on both sides of a scanner.
- Lisbon by the tips, and all of tour 1 with a reload partway. Its lists, totals, stars and best
  agreed, and "Your best yet" was off her.
- Odd tour numbers, six kinds of damaged save, a full storage, a held Enter on "Restart tour", and
  dragging a layer while another tab moved the tour on.
- Two tabs running for one flight. With boardings 0.7 s apart, the second was refused. When a script
  boarded both at the same instant, both reports said "Aboard" and the tour moved on by one flight.
  A person can't do that, since leaving a window pauses its run.

In tests that aren't committed:

- 2.6 million uses of Put on, in 2,500 erratic runs on all three flights and on tour routes. None left
  her in a floor or a wall, or past a doorway that's too narrow.
- Suggest and the tips on tours 101 to 2100. They caught every flight, the slowest in 69.8 s.

### For the owner to decide

1. **Put on is refused in a case that its ticket doesn't name.** To Lisbon, wear the wool sweater, the
   reindeer sweater and the scarf outermost. Peel two at Security, and step just into the scanner. The
   reindeer sweater is 81 cm away and she's cool, yet Put on is dimmed, and the tip says "She fits.
   Keep going!" README.md records the rule, which stops her from reaching back through a doorway for
   all that it took. Nothing on the page explains it: the first screen says only "From within 3 m she
   can put the last one back on".
2. **Put on lets her ignore the heat.** To Lisbon, wear the duvet over the wool sweater, and run until
   she wilts, at 75 m. Peel, keep holding Run, and tap E and then ↓ four times a second. She ran on to
   Security, 23 m and up the escalator, with no rest, and stood there in all thirty with $0 dropped.
   Heat over 100% is forgotten, and each peel revives her. She also handles like her second layer all
   the way, without paying for the first. It all follows from the ticket's rules.
3. **On a phone, a double tap on "Run for the gate" can peel a layer.** At 390x844 the run's buttons
   appear just where that button was. A second tap near its right end dropped the raincoat ($18) and
   started the clock, and one over Back, Run or Hop started the clock. Put on or Start over mends it.
   The end of a run has a short wait against such a tap, and the start has none.
4. **A tour can be lost for good without a question,** in two ways that README.md records. One click on
   "New tour" replaces a finished tour, with its photos and its lost property, and only its best is
   kept. And a damaged save, such as one with a garment named twice, goes from Mumbai back to Dublin.

### What's called proved

Five slips were planted together in a copy, and `stet prove` still passed: a peel that cools her by the
wrong amount, a missed flight that counts as a tour's boarding, a restart that isn't counted, a key
that presses twice, and a camera that skips frames. The committed code has none of them. README.md now
says that those things are only tested.
