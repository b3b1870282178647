# Spray Pass Timeline

This page is for someone who builds a farm drone, and is tuning how it lays down liquid fertilizer.
You draw a field, a flight path and any *buffers*, which are strips that must stay dry. The page
paints the dose that the flight leaves, allowing for wind and for *lag*, the time that a valve takes
to open or close. It then suggests when to switch each nozzle, and marks where to resume after a refill.

Its model hasn't been checked against a real drone, and real spray can drift further than it shows.

## Running it

The page has no server. It's written in Stet, whose pages are experimental, and has only been tried
in Chromium.

    stet run --watch    # Serves it at http://127.0.0.1:8080. This needs Node 22.15 or later.
    stet test           # Runs the tests, which need Chromium.
    stet prove          # Checks the proofs.
    stet release        # Writes the site to site/dist.

## An example

A first visit opens the example "Creek field", whose rows end at a creek. *New* brings it back later.

1. Compare the two cards under *Switch times*. *As drawn* sends each switch just where it's drawn, and
   is 85.5% on target with 45 mL in buffers. *Suggested* sends each early by its lag, and holds a nozzle
   off near a buffer. It's 84.6% on target, with "Buffers dry".
2. Press *Use the suggested times*, in the line of advice at the top. The advice becomes "8.9% of the
   field gets too much." That's because the drone slows for its turns.
3. Press *Let the flow follow the speed*. *Suggested* is now 91.8% on target, with "Buffers dry".
   *Refills* has one *resume mark*, "Resume at 1:12.90", which says where to rejoin the path.
4. Press *List them* to see the list of suggested switches, and then *Download CSV*. The file has 28
   switches, each with its time in seconds and its distance along the path in meters. It begins:

       send_s,along_m,nozzle,turn
       0.45,1.19,Left,On

## Planning your own flight

1. **Draw** a field, any buffers and a path. *Lay rows* draws a path for you, to suit the *swath*, which
   is the width that the two nozzles spray.
2. **Edit the timeline's tracks.** Speed and flow are graphs through points called *keys*. Each nozzle
   has *bursts*, which are the stretches of the path where it should spray. Drag any of these, or select
   one and type its numbers. The three buttons above the tracks redraft them for you.
3. **Play,** or drag along the ruler. The map and the totals show the ground at the playhead.
4. **Set margins** for the wind and the lags, since you never know those exactly. The *range* is every
   combination within your margins, and the suggested times hold throughout it. *Try other conditions*
   begins a *trial*, which flies the same switches anywhere in the range.
5. **Raise *Shortest pause*** if your valves need a rest. A *pause* runs from sending a nozzle's "off"
   to sending its next "on".

The plan is kept in the browser, and *Save* writes it to a file. The question mark lists the shortcuts.

## What's proved, and what's only tested

"Proved" means true for every plan, in the model that's described below. That moves in *steps* of
50 ms, over square *cells* of half a meter. A nozzle's *reach* is the cells that its drops wet and,
unless the air is still, all the ground on a straight line between any two of them.

**The liquid on the field, outside it and in the tank adds up to what was loaded.** This is proved to
the microliter, at every step, across refills and in trials, and the figures still add up once they're
rounded. It's also proved that an open nozzle lets out its flow while there's liquid, and that the tank
is refilled just when it's empty and there's spray to resume. Turning L/min into an amount for one step,
and "One tank is enough", are only tested.

**Suggested times never put modeled spray in a buffer, or across one.** These are proved throughout
the range, in trials too, and at any shortest pause:

- No cell that a buffer touches gets any liquid.
- The list has just the flight's switches, in order, and its table and CSV give their exact times and
  distances. The drawn times, shifts, reasons and notes are only tested.
- A nozzle that follows the list never sprays with a buffer in reach. Since a real creek runs on, nor
  does any drop land off the map where the nearest cell is a buffer's. That's the *edge guard*.
- Every refill has a resume mark. If you switch on the nozzles that it names, at its exact time, and go
  on with the list, none sprays with a buffer in reach.

*As drawn* and its resume marks make no promise about buffers, and its warnings are only tested.

**Suggested times spray where you drew.** With the set lags, it's proved that they spray only in a
burst, or in a pause that's too short. With *Shortest pause* at 0, it's proved that each drawn stretch
that the buffers allow is sprayed from end to end, with both switches exactly one lag early. For that,
it has to outlast the closing lag, and the gap before it the opening lag. That a tighter stretch gets as
much spray as it can is only tested.

**The list never switches a nozzle on again sooner than the shortest pause.** This is proved, and so is
how it's done. A shorter pause is sprayed through, unless that could bring a buffer into reach or break
the edge guard anywhere in the range. Then it's lengthened, by making its "on" wait, and only that takes
away any spray. No "off" is moved, and nor is the "on" after a pause that's long enough.

**A resume mark names just the nozzles that have spray to resume.** This is proved. With the suggested
times and the lags that it was made for, it's also proved to give all the spray that the timeline shows
from there on. *Refills* lists the stretches that a nozzle misses as the tank runs dry. They're proved to
be in order, and to hold just the steps at which spray was due and the timeline shows none, apart from
the step in which the tank empties. It's only tested that the timeline shows spray only when some comes
out, that a mark gives no more than that, that no stretch is split or repeated, and that the places
and distances are right.

**Each cell is counted once in the coverage totals.** It's proved that the cells cover the map, that
each total is the number of cells with its grade, and that the four totals add up to the field. So are
the grades: a cell is on target from 80 to 120% of the target dose, and missed below 25%.

**Moves of one waypoint in a row give the tracks that a single move would.** This is proved, and so is
that going back to the first place leaves the plan exactly as it was. Which moves count as in a row is
only tested, as is the notice when one drops a burst.

No proof covers these:

- **The model is only tested.** That includes where the drone is, where the drops fall, and which ground
  is in the field or a buffer. A separate model of a pilot flies generated plans from their CSV and
  resume marks, and generated buffers and fields are compared with exact geometry.
- **The page is only tested.** That includes editing, Undo, drafting, opening plans, ending a trial, and
  all that it draws, prints and saves. Touch is tested in Chromium's emulation, and not on a real phone.
  Zooming the timeline with Ctrl and the wheel isn't tested at all.
- **Some things are checked as it runs.** Those are the limits on a plan, that spray comes down
  somewhere, and that the list is made from the suggested times. The proofs say nothing of a call that
  panics or never ends.

## Known limits

- The boom's swing at a turn isn't checked against buffers.
- Spray is placed where each step starts, so the ground that's flown over in the last step before a
  valve shuts isn't checked either. At 12 m/s that's 60 cm.
- A buffer that's upwind of all the drops holds nothing off, even right under the drone. From 5 m up in
  8 m/s, the reach starts 5 m downwind. Drips, or a lull past the margin, could still wet that buffer.
- In still air, a wind speed margin guards only the set direction and its margin.
- The range goes by 0.1 m/s, 5° and 50 ms, and nothing is proved of the values in between.
- "Left out" counts a very short burst between two adjoining ones, though it's sprayed.
- "Of that, in buffers" can read 1 mL over "Outside it", and the four percentages can add up to 100.1%.
- A lengthened pause can drop the rest of a row, and a short one can spray through a long gap. The list
  names neither place.
- *Lay rows* drafts spray on a leg that crosses a bent field, and none on a field that's much narrower
  than the swath.
- *Match flow to speed* gives too little near a row's ends if the pump is too small for cruising.
- On a phone, the zoom buttons hide the map's south-east corner.
- The slowest plans can freeze the page for a minute when they're opened or changed. That takes a long,
  slow flight in a gale, past many buffers at the map's edge, with wide margins.

## The finer rules

### The model

- The map is 96 m by 56, and a path can be 3 km long. A buffer is at most 15 m wide, and a larger width
  becomes 15 m.
- The drone flies just the speeds that are drawn, turns on the spot, and hovers at the last waypoint
  while its valves close. Flow is for each nozzle.
- A valve is fully open or shut, one lag after it's told. If an "off" takes effect no later than its
  "on", the valve stays shut, and otherwise it sprays between the two. If an "on" takes effect no later
  than the "off" before it, the valve stays open. The suggested times leave dry a stretch that the valve
  would overshoot.
- The wind is steady, and nothing evaporates. Three sizes of droplet drift for as long as they fall.
- A cell that a buffer touches isn't part of the field. Liquid there, or off the map, counts as outside.
- The part of a buffer that hangs over the map's edge counts like the rest. The edge guard holds even if
  the buffer is upwind, but goes only by where drops land. The totals and *As drawn*'s warnings ignore it.
- An empty tank is refilled in full, never early, and the trip home isn't on the timeline. The resume
  mark is one opening lag before the spray restarts, and the drone passes it at the drawn speed. If
  what's left of a burst is too short for the valve, that's left dry.
- *Refills* is for the times that are on the map, but the list always has the suggested ones. So under
  *As drawn*, the marks say that they don't go with it. A stretch that's missed during the hover starts
  and ends at the path's end.

### Warnings, margins and trials

- *As drawn* paints spray in a buffer pink, and the timeline marks each step that sprays with one in
  reach. If nothing lands in it, the card says "Spray crosses a buffer". If only another flight in the
  range would let out liquid with a buffer in reach, it says "At risk within the margins". These warnings
  come before all other advice.
- Margins start at zero. In the range, a value below zero counts as zero, one may pass its slider's top,
  and each is steady throughout a flight.
- Suggested switches go early by the set lags. A margin takes away a step of spray only if that could
  endanger a buffer somewhere in the range, which includes the longest hover. A switch's reason is
  "Margin" if the list with no margins doesn't have it at that time, taking both with no shortest pause.
- A trial needs a margin, and changes only the flight that's shown, and not the list or the range. It
  isn't saved, and is no step of Undo. It ends when you end it, reload or open another plan, or when the
  plan's wind, lags or margins change, even by Undo or in another tab. A slider that's still held only
  hides it.

### The shortest pause

- Each pause of each nozzle is judged alone, in the times that are suggested with *Shortest pause* at 0,
  where it starts. One that equals the setting stays. The other switches keep their times, drawn times
  and reasons.
- An "on" that waits has the reason "Pause for a buffer". If too little of its stretch is left for the
  valve, that's left dry with the pause after it, and the next "on" waits if it has to.
- The list counts the pauses that are sprayed through, and those that are lengthened. A burst in one
  that's sprayed through isn't "Left out", even if it falls between two steps.
- All that shows *Suggested* follows the setting, even its card's figure "with no margins" and a trial,
  which goes on when it's moved. *As drawn* ignores it.

### Editing

- Tracks are tied to the path, so a change of speed doesn't move the spray. Moving a waypoint stretches
  them with its legs, and a new path gets new tracks.
- A waypoint's moves are in a row, whether dragged, nudged or typed, until any other change, Undo, Redo
  or a reload. After that, only Undo brings back a burst that they dropped.
- A new path's speed and flow, and *Slow for turns*, go by *Cruising speed*, and all drafts ignore the
  margins. Moving that slider changes no track, and the warning that full flow is too little goes by the
  speed track. An older plan with no cruising speed takes its track's exact top speed.
- *Lay rows* gives parallel rows, a whole number of swaths apart, and shortens any that would cross the
  map's edge, along its own line. It leaves out those that are wholly off the map, and says how many. If
  none is left, the plan stays as it was.
- *Undo* goes back 200 changes, and a reload forgets them. Holding an arrow key counts as one. A
  half-drawn field or path goes when another tool is chosen.
- All tabs share one plan, so *New* in one replaces it in the others.
- If the browser's plan can't be read, the page opens on the first example and says so. It offers the old
  text as a file, unchanged, through any edits and reloads, until you dismiss that.
- With no pointer, Tab to the map's cursor to draw or to read a dose, and press Enter on a handle to
  type its numbers.

### Touch

- One finger edits, and adds a point to a field or a path when it's lifted. A second finger drops whatever
  the first began. On the map the two then zoom, with any tool, and elsewhere they edit nothing.
- A tap or a sideways slide sets a slider. After a scroll or an interrupted touch, it goes back, with all
  that the page shows.
- A swipe on the map never scrolls the page, so the map leaves a band of at least 44 px that does. If the
  browser itself has magnified the page, that band can be out of sight.

## The code

- **site/src/rules** has the model and its proofs. Start at mission.stet, which is a plan that's ready to
  fly, and run.stet, which flies it. promises.stet says what the switch times must satisfy, and
  schedule.stet makes them. danger.stet says what endangers a buffer, and scene.stet and clearance.stet
  work that out. Keep the spec functions, and the models in pilot.tests, apart from the code that they check.
- **site/src/state** has what changes as you work. saved.stet has the plan and Undo, gesture.stet the edit
  that's under way, and fingers.stet what a second finger does.
- **site/src/views** draws the page. Every slider has to be a `RangeInput`, which takes back a touch that
  comes to nothing.
- **The page's tests** are in site/src and site/src/touch, and share pages.tests and figures.tests. The
  rules' tests share samples.tests and flying.tests.

The page uses Stet's look, zoomable, gestures, data_table, undo, uploads, icons, dialog, menus, toasts,
tooltips and shortcuts. It leaves these parts:

- extra/panes doesn't fit, since the panels become one column on a phone, and the map keeps its shape.
- widgets/range_slider doesn't fit, since a track has many bursts, the timeline's window mostly slides at
  one width, and a margin needs only one thumb.
- widgets/tabs would hide the results from the sliders that change them.
- data_table isn't used for the totals, which are labeled figures with a sum, and not rows to sort.
