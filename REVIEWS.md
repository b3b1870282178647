# Reviews

## 2027-01-09, of commit 3106634

I read the rules, the state and the views, and tried the page in Chromium, with a mouse, keys and touch.

- 60 generated plans, with strips, wind, margins, a shortest pause and a 1 L tank. I checked the page's
  totals, and flew its CSV in a separate model. The liquid and the areas added up, every pause was long
  enough, and no spray's center line met a strip.
- Odd typed numbers, shortcuts in a dialog and during a drag, opening one file twice and undoing that,
  two tabs, full storage, 300 random steps, and 3 km paths. None lost work or panicked.

Unless it says otherwise, each case uses this plan, in meters east and south. The field runs from
(18, 10) to (78, 30), and the path from (8, 12) to (88, 12), at 6 m/s and 3.60 L/min. Both nozzles are
drawn from 10 to 70 m along. The swath is 5 m, the height 2 m, and the lags 600 ms opening and 400 ms
closing, with no wind or margins. "The creek" is a strip 1 m wide from (60, 0) to (60, 56).

### Bugs, worst first

**1. On a phone, scrolling the page changes a setting, and saves it.**
- Input: add the creek, on a touch screen of 390 by 800. Put a finger on *Closing lag*'s track, 20 px
  from its left end and away from the thumb, and swipe straight up to scroll. The sliders fill the
  screen's width there, so it's easy to start on one.
- Right: the page scrolls and the plan is unchanged, as it is after the same swipe on the flow track.
- Seen: the page scrolls, and the closing lag goes from 400 to 50 ms and is saved, with no notice. The
  CSV's "off" before the creek moves from 7.90 to 8.25 s, under "Buffers dry". Her real 400 ms valve
  would then spray until 51.9 m along, and the creek starts at 51.5. *Shortest pause* does the same.

**2. After an interrupted touch, a slider shows a value that the list and *Save* don't have.**
- Input: draw both nozzles from 10 to 40 and 43 to 70 m, with *As drawn* chosen. Slide *Shortest pause*
  to 400 ms by finger, and have the touch canceled, as an incoming call does (`tab.cancel_touch()`).
  Then download the CSV.
- Right: either the slider goes back to 0, or the CSV has just 1.10 and 11.30 for each nozzle. The list
  must never switch on again sooner than the shortest pause.
- Seen: the slider still reads 400 ms a minute later, but the CSV has off at 6.30 and on at 6.60, which
  is 300 ms. A reload gives 0.
- With the creek, the same leaves *Lag margin* reading 250 ms, while the CSV has the times for no
  margin, 7.90 and 8.50. Choosing *Suggested* then lists the margin's times, but *Save* still writes a
  margin of 0, and moving *Tank* puts it back to 0.

**3. A valve that's told to shut before it has opened still sprays.**
- Input: draw both nozzles only from 30 to 31.5 m.
- Right, by README.md: "one that's told to shut before it has opened never opens". The last ticket says
  that this stays as README.md describes it.
- Seen: the list sends "on" at 4.40 s and "off" at 4.85, though the valve isn't due to open until 5.00.
  *Suggested* paints 0.030 L, and *As drawn* 0.006 L. In the program, a valve only stays shut if the
  "off" takes effect no later than the "on" does. README.md also says that a valve is open or shut one
  lag after it's told, so it may be the sentence that's wrong. If her valves work as it says, bursts
  that are shorter than the closing lag are painted under *Suggested*, and never sprayed.

**4. Nudging a waypoint away and back moves the bursts.**
- Input: draw both nozzles from 10 to 40 and 43 to 70 m. Give waypoint 2 the focus, and press the down
  arrow 40 times and then the up arrow 40 times.
- Right: the path is just as it was, so the bursts should be too, to a centimeter or so. README.md says
  that tracks are tied to the path, and stretch with its legs.
- Seen: they run from 9.66 to 39.66 and 42.66 to 69.66 m. All have crept 34 cm toward the start, which
  is more than a 50 ms step.

**5. The list says that a burst is left out when it's sprayed right through.**
- Input: draw both nozzles from 10 to 40.25, 40.25 to 40.45, and 40.45 to 70 m.
- Right: no warning, since each nozzle sprays without a break from 1.10 to 11.30 s, and the tank ends at
  6.800 L, as for one long burst. The same short burst isn't counted in a pause that's sprayed through.
- Seen: "Left out: 2 bursts too close to a buffer, or too short for the valve."

### For the owner to decide

- **A lengthened pause can drop the rest of a row, and the list doesn't say so.** With the creek, at
  12 m/s and a shortest pause of 1,500 ms, each nozzle goes off at 3.75 s and never on again. The 15.6 m
  past the creek that's sprayed at 0 stays dry. The list only says that 2 pauses are lengthened, and
  none left out. Should it name that ground, or send the "off" sooner?
- **A very short pause can be a long gap on the ground.** With lags of 1,500 ms opening and 0 closing,
  and bursts from 10 to 30 and 39 to 70 m, a shortest pause of just 100 ms sprays the whole 9 m between
  them. That's as the ticket asks. Should the list say where it sprays through?
- **A strip right under the drone can hold nothing off.** From 5 m up in 8 m/s from 0°, with a strip from
  (0, 12) to (96, 12), both nozzles spray the whole row above it, and both cards say "Buffers dry".
  README.md warns of drips and lulls there, but the page doesn't.
- **The list gives its range as "330° round to 10°", but only every fifth degree is checked.** In 28 of
  2,640 flights past a small pond, a direction between two steps put a drop in a buffer's cell. It was
  always under a microliter.
- **A buffer can't be wider than 15 m.** Typing 20 gives 15.00 with no notice, and README.md doesn't give
  that limit.
- ***Match flow to speed* gives too little near a row's ends, if the pump is too small for cruising.** At
  100 L/ha, with *Slow for turns* at 10 m/s, the flow 4 m along is 5.29 L/min. The target needs 7.83
  there, which the pump can give. The page does say to fly slower.
- **The slowest plans freeze the page for a minute, whenever it's opened.** One took 59 s in the built
  site: 31 legs along the north edge at 1 m/s, past 30 short strips on that edge, with a 3 m swath from
  5 m up, 8 m/s from 180°, and margins of 1 m/s, 25° and 300 ms. That's contrived. Laying rows over
  the whole map, with three creeks and the widest margins, took 0.3 s.
