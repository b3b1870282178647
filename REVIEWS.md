# Reviews

Two of the bugs below are still open: the first review's 5, a burst that's called left out when it's
sprayed through, and the second's 4, a figure that can be 1 mL out. The first review's 3 was a mistake
in README.md. That and the rest have been fixed.

## 2027-01-09, of commit 3106634

I read the rules, the state and the views, and tried the page in Chromium, with a mouse, keys and touch.

- 60 generated plans, with strips, wind, margins, a shortest pause and a 1 L tank. I checked the page's
  totals, and flew its CSV in a separate model. The liquid and the areas added up, every pause was long
  enough, and no spray's center line met a strip.
- Odd typed numbers, shortcuts in a dialog and during a drag, opening one file twice and undoing that,
  two tabs, full storage, 300 random steps, and 3 km paths. None lost work or panicked.

Unless it says otherwise, each case uses this plan, in meters east and south. The field runs from
(18, 10) to (78, 30), and the path from (8, 12) to (88, 12), at 6 m/s and 3.60 L/min. Both nozzles are
drawn from 10 to 70 m along. The swath is 5 m, the height 2 m, and the lags 600 ms opening and 400 ms
closing, with no wind or margins. "The creek" is a strip 1 m wide from (60, 0) to (60, 56).

### Bugs, worst first

**1. On a phone, scrolling the page changes a setting, and saves it.**
- Input: add the creek, on a touch screen of 390 by 800. Put a finger on *Closing lag*'s track, 20 px
  from its left end and away from the thumb, and swipe straight up to scroll. The sliders fill the
  screen's width there, so it's easy to start on one.
- Right: the page scrolls and the plan is unchanged, as it is after the same swipe on the flow track.
- Seen: the page scrolls, and the closing lag goes from 400 to 50 ms and is saved, with no notice. The
  CSV's "off" before the creek moves from 7.90 to 8.25 s, under "Buffers dry". Her real 400 ms valve
  would then spray until 51.9 m along, and the creek starts at 51.5. *Shortest pause* does the same.

**2. After an interrupted touch, a slider shows a value that the list and *Save* don't have.**
- Input: draw both nozzles from 10 to 40 and 43 to 70 m, with *As drawn* chosen. Slide *Shortest pause*
  to 400 ms by finger, and have the touch canceled, as an incoming call does (`tab.cancel_touch()`).
  Then download the CSV.
- Right: either the slider goes back to 0, or the CSV has just 1.10 and 11.30 for each nozzle. The list
  must never switch on again sooner than the shortest pause.
- Seen: the slider still reads 400 ms a minute later, but the CSV has off at 6.30 and on at 6.60, which
  is 300 ms. A reload gives 0.
- With the creek, the same leaves *Lag margin* reading 250 ms, while the CSV has the times for no
  margin, 7.90 and 8.50. Choosing *Suggested* then lists the margin's times, but *Save* still writes a
  margin of 0, and moving *Tank* puts it back to 0.

**3. A valve that's told to shut before it has opened still sprays.**
- Input: draw both nozzles only from 30 to 31.5 m.
- Right, by README.md: "one that's told to shut before it has opened never opens". The last ticket says
  that this stays as README.md describes it.
- Seen: the list sends "on" at 4.40 s and "off" at 4.85, though the valve isn't due to open until 5.00.
  *Suggested* paints 0.030 L, and *As drawn* 0.006 L. In the program, a valve only stays shut if the
  "off" takes effect no later than the "on" does. README.md also says that a valve is open or shut one
  lag after it's told, so it may be the sentence that's wrong. If her valves work as it says, bursts
  that are shorter than the closing lag are painted under *Suggested*, and never sprayed.

**4. Nudging a waypoint away and back moves the bursts.**
- Input: draw both nozzles from 10 to 40 and 43 to 70 m. Give waypoint 2 the focus, and press the down
  arrow 40 times and then the up arrow 40 times.
- Right: the path is just as it was, so the bursts should be too, to a centimeter or so. README.md says
  that tracks are tied to the path, and stretch with its legs.
- Seen: they run from 9.66 to 39.66 and 42.66 to 69.66 m. All have crept 34 cm toward the start, which
  is more than a 50 ms step.

**5. The list says that a burst is left out when it's sprayed right through.**
- Input: draw both nozzles from 10 to 40.25, 40.25 to 40.45, and 40.45 to 70 m.
- Right: no warning, since each nozzle sprays without a break from 1.10 to 11.30 s, and the tank ends at
  6.800 L, as for one long burst. The same short burst isn't counted in a pause that's sprayed through.
- Seen: "Left out: 2 bursts too close to a buffer, or too short for the valve."

### For the owner to decide

- **A lengthened pause can drop the rest of a row, and the list doesn't say so.** With the creek, at
  12 m/s and a shortest pause of 1,500 ms, each nozzle goes off at 3.75 s and never on again. The 15.6 m
  past the creek that's sprayed at 0 stays dry. The list only says that 2 pauses are lengthened, and
  none left out. Should it name that ground, or send the "off" sooner?
- **A very short pause can be a long gap on the ground.** With lags of 1,500 ms opening and 0 closing,
  and bursts from 10 to 30 and 39 to 70 m, a shortest pause of just 100 ms sprays the whole 9 m between
  them. That's as the ticket asks. Should the list say where it sprays through?
- **A strip right under the drone can hold nothing off.** From 5 m up in 8 m/s from 0°, with a strip from
  (0, 12) to (96, 12), both nozzles spray the whole row above it, and both cards say "Buffers dry".
  README.md warns of drips and lulls there, but the page doesn't.
- **The list gives its range as "330° round to 10°", but only every fifth degree is checked.** In 28 of
  2,640 flights past a small pond, a direction between two steps put a drop in a buffer's cell. It was
  always under a microliter.
- **A buffer can't be wider than 15 m.** Typing 20 gives 15.00 with no notice, and README.md doesn't give
  that limit.
- ***Match flow to speed* gives too little near a row's ends, if the pump is too small for cruising.** At
  100 L/ha, with *Slow for turns* at 10 m/s, the flow 4 m along is 5.29 L/min. The target needs 7.83
  there, which the pump can give. The page does say to fly slower.
- **The slowest plans freeze the page for a minute, whenever it's opened.** One took 59 s in the built
  site: 31 legs along the north edge at 1 m/s, past 30 short strips on that edge, with a 3 m swath from
  5 m up, 8 m/s from 180°, and margins of 1 m/s, 25° and 300 ms. That's contrived. Laying rows over
  the whole map, with three creeks and the widest margins, took 0.3 s.

## 2027-01-09, a second review, of commit ab84e6b

The code is as it was for the review above, so I looked where that one didn't, and didn't repeat its
generated flights. I tried the built site in Chromium. Touch was its emulation, and not a real phone.

- Two fingers on the map and the timeline, a phone on its side, typed waypoints, hairpin turns, and
  *Lay rows* on bent and narrow fields. Most of what's below came from those.
- These were right: Ctrl and the wheel on the timeline, drawing on a zoomed map, letting go of a drag
  outside its panel, clicking elsewhere with a number half typed, decimal commas in German, sorting the
  list and then taking its CSV, and files that are empty, cut short or from a later version. Nothing
  panicked.

The cases use the same plan and creek as the review above.

### Bugs, worst first

**1. Pinching to zoom the map moves a buffer, and saves it.**
- Input: add the creek, and choose *Suggested*, on a touch screen of 390 by 800. Put one finger on the
  map at (45, 40) and then a second at (60, 40), on the creek. Spread them by 10 m each, which is 41 px.
- Right: the map zooms and the plan is unchanged, as when both fingers miss the creek.
- Seen: the map doesn't zoom. The creek moves 10 m east and is saved there, with no notice. The list's
  "off" and "on" for it go from 7.90 and 8.50 s to 9.55 and 10.15, under "Buffers dry". Flown, that
  sprays straight across the real creek. It's the same if the first finger is the one on the strip.
- Other pinches edit too. With *Buffer* chosen, one saves a new strip. With *Field* or *Path*, it adds two
  points. On the flow track, it saves a new key, which took the flow from 3.60 to 4.00 L/min.

**2. Typing a waypoint's new place can erase its row's bursts.**
- Input: draw both nozzles from 10 to 40 and 43 to 70 m. Turn the row to run south, by moving waypoint 2
  from (88, 12) to (8, 50): type 8 in *East*, and then 50 in *South*.
- Right: each nozzle still has two bursts, since README.md says that moving a waypoint stretches the
  tracks with its legs. Typing *South* first gives 4.74 to 18.99 and 20.42 to 33.24 m.
- Seen: both nozzle tracks are empty, and saved so, with no notice. It takes Undo to get them back.
- In the example "Two rows, to study one turn", type 17.25 in waypoint 2's *East*, and then 74.25 again.
  The path is as it was, but the first row has no bursts, and its four speed keys are all at 57.00 m.
  *Suggested* falls from 82.8% on target to 38.9%.

**3. On a phone that's on its side, the page gets stuck on the map.**
- Input: on a touch screen of 844 by 390, scroll 620 px down, to the timeline. Swipe from near the top of
  the screen to its bottom, to go back up. Then try to scroll either way.
- Right: she can always scroll on to the timeline and the results, or back to *Save* and *Undo*.
- Seen: the map is 844 by 492 px, so it now covers the whole screen, and a swipe on it never scrolls the
  page. I tried both ways, at five places from edge to edge. Turning the phone on its side while the map
  is at the top of the screen leaves it stuck too.

**4. *Liquid* can show more in the buffers than outside the field, which it's a part of.**
- Input: a field that covers the whole map, a round buffer 5 m wide at (48, 12), a flow of 3.65 L/min,
  and *As drawn*.
- Right: the two figures agree, since all that's outside the field is in the buffer.
- Seen: "Outside it 0.100 L", and "of that, in buffers 101 mL". It was never more than 1 mL out.

### For the owner to decide

- **The boom's swing at a turn isn't checked against buffers.** With the creek and an 8 m swath, fly from
  (8, 28) to (57, 28) and straight back, with both nozzles drawn from 10 to 88 m. Both stay on through the
  turn, and both cards say "Buffers dry". Halfway round, the 4 m of swath on one side points at a creek
  that's 2.5 m away. Draw the turn with a cross leg of just 25 cm, and *Suggested* does hold that nozzle
  off. README.md says that the drone turns on the spot, but not that the swing is left out.
- **Nor is the last step before a valve shuts.** Spray is placed where each step starts, and at 12 m/s a
  step is 60 cm. With the creek, the "off" at 3.75 s shuts the valves 49.8 m along. Spraying up to that
  same place at 1 m/s, with no lag, gives "under 1 mL in buffers". So did four of five other places for
  the creek. Should the times allow for that step?
- **On a calm day, a wind speed margin only guards one direction.** With no wind, a margin of 2 m/s and a
  strip from (0, 17.5) to (96, 17.5), both cards say "Buffers dry". A wind of 2 m/s from 0° puts 8 mL in
  it, as drawn. The list does say "from 270°", but still air has no direction, and the rose shows none.
- ***Lay rows* can spray the same ground twice.** On the field (10, 10), (85, 10), (85, 25), (40, 25),
  (40, 45), (10, 45), the leg between the long rows and the short ones crosses the field, and is drafted
  with its nozzles on. After *Match flow to speed*, *Suggested* has 104 m² heavy, with 74.6 L/ha at
  (75, 23). The map shows it, but the advice line doesn't. Should such legs be drafted dry?
- **A narrow field gets no bursts.** With an 8 m swath, *Lay rows* on a field 3 m wide drafts none, and
  *Fit nozzles to field* says "The tracks are like that already". At 4 m, only the left nozzle gets one.
- ***New* in a second tab takes the first tab's plan too.** Choose *Empty map* there, and close that tab.
  The first is now empty, with no notice and no Undo, so a plan that wasn't saved to a file is gone.
- **On a phone, the zoom buttons hide the map's south-east corner,** from about (68, 46) to (94, 54). A tap
  there draws no corner, and the first example's creek has an end under them that can't be dragged.
