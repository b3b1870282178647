# Spray Pass Timeline

A timeline of a farm drone's speed and nozzles, which paints the dose that they leave on the field.
It allows for valve lag and wind, suggests switch times that keep buffer strips dry, and marks where
to resume after a refill. It runs in the browser, with no server.

It's written in Stet, whose pages are experimental. This one has only been tried in Chromium.

    stet run --watch    # serves it at http://127.0.0.1:8080, and needs Node 22.15 or later
    stet test           # the page's tests need Chromium
    stet prove
    stet release        # writes the site to site/dist

## Using it

1. **Draw** a field, any buffer strips, and a path. *Lay rows* draws a path for you, and *New* has
   examples. Drag any point to move it.
2. **Edit the tracks** for speed, flow and the two nozzles. Drag a key or a burst, or select it and
   type its numbers. The three buttons above the tracks redraw one for you.
3. **Play,** or drag along the ruler. The map and the totals show the ground at the playhead.
4. **Choose *Suggested*** to send each switch early by its valve's lag, and to hold a nozzle off near
   a buffer. *List them* shows those times, and offers them as CSV. Raise *Shortest pause* to spray
   through gaps that are too brief for your valves.
5. **Set margins** for the wind and the lags, since you never know those exactly. The suggested times
   then hold throughout that range, and *Try other conditions* flies the same switches anywhere in it.

The plan is kept in the browser, and *Save* writes it to a file. All tabs share one plan, so *New* in
one replaces it in the others too. The question mark lists the keys. With no pointer, Tab to the map's
cursor to draw or to read a dose, and press Enter on a handle to type its numbers.

On a touch screen, one finger edits, and adds a point to a field or a path when it's lifted. A second
finger drops whatever the first began. On the map the two then zoom, with any tool, and elsewhere they
edit nothing. A tap or a sideways slide sets a slider. After a scroll or an interrupted touch, it goes
back, with all that the page shows. A swipe on the map never scrolls the page, so the map always leaves
a band of the screen, at least 44 px across, that does. If the browser itself has magnified the page,
that band can be out of sight.

*Undo* goes back 200 steps, and a reload forgets them. Holding an arrow key, on a handle or a slider,
is one step. A half-drawn field or path goes when another tool is chosen.

If the plan in the browser can't be read, the page opens on the first example and says so. It offers the
old text as a file, unchanged, through any edits and reloads, until you dismiss that.

## The rules that it keeps

"Proved" means true for every plan, in the model that's described below. Each rule says which parts of
it are only tested, and the gaps that they all share come last. REVIEWS.md has the known bugs.

**The liquid on the field, outside it and in the tank adds up to what was loaded.** This is proved to
the microliter, at every step, across refills and in trials, and the figures still add up once they're
rounded. It's also proved that each open nozzle lets out its flow while there's liquid left, and that
the tank is refilled just when it's empty and there's spray to resume. Turning a flow in L/min into an
amount for one step, and "One tank is enough", are only tested.

**Suggested switch times never put modeled spray in a buffer strip, or across one.** A nozzle's *reach*
is the cells that its drops wet and, unless the air is still, all the ground on a straight line between
any two of them. The *range* is the winds and lags within your margins, in steps of 0.1 m/s, 5° and
50 ms. Nothing is proved of those between two steps. These are proved throughout the range, and at any
shortest pause:

- **The ground.** No cell that a strip touches gets any liquid, even in a trial.
- **The list.** It has just the flight's switches, in order. A nozzle that follows them never sprays with
  a strip in reach, and no drop lands off the map where the nearest cell is a strip's.
- **The table and its CSV.** There's a row for each switch, with its exact time and distance, its nozzle,
  and on or off. The drawn time, the shift, the reason and the notes above the table are only tested.
- **The resume marks.** Every refill has one. If you switch on the nozzles that it names, at its exact
  time, and go on with the list, no nozzle sprays with a strip in reach. That holds for a trial's marks
  too.

*As drawn* makes no promise about buffers, and nor do its resume marks. Its warnings are only tested.
It shows spray in a buffer in pink, and the timeline marks each step that sprays with a buffer in reach.
If there are such steps but nothing lands in a buffer, its card says "Spray crosses a buffer". If there
would only be some elsewhere in the range, it says "At risk within the margins".

**Suggested switch times spray where you drew.** With the set lags, it's proved that they spray only in
a burst, or in a pause that's too short. With *Shortest pause* at 0, it's also proved that each drawn
stretch that the rule above allows is sprayed from end to end, with both switches exactly one lag early,
as long as the valve has time. It has time if the stretch lasts longer than the closing lag, and the gap
before it longer than the opening lag. That a tighter stretch gets as much spray as it can is only tested.

**The list never switches a nozzle on again sooner than the shortest pause after it switched it off.**
This is proved, and so is how it's done:

- A pause that's too short is sprayed through, unless that could bring a strip into reach.
- If it could, the next "on" waits. That leaves more ground dry, and can drop a whole stretch along with
  the pause after it. The setting takes away no other spray.
- No "off" is moved, and nor is the "on" after a pause that's long enough. At 0, no time changes.

***Refills* says where to resume, and what a nozzle misses when the tank runs dry.** It's proved that a
mark names just the nozzles that have spray to resume. With the suggested times and the lags that it was
made for, it's proved to give all the spray that the timeline shows from there on. The dry stretches are
proved to be in order, and to hold just the steps at which spray was due and the timeline shows none,
apart from the step in which the tank empties. These are only tested: that the timeline shows spray only
when some comes out, that a mark gives no more than that, that no stretch is split or listed twice, and
the places and distances that *Refills* gives.

**Each ground cell is counted once in the coverage totals.** It's proved that the cells cover the map,
that each total is the number of cells with its grade, and that the four totals add up to the field.
The limits between the grades are proved too.

**Moves of one waypoint in a row give the tracks that a single move would,** from its first place to its
last, whether it's dragged, nudged or typed. This is proved, and so is that going back to the first place
leaves the plan exactly as it was. Any other change to the plan, Undo, Redo or a reload ends that run,
and then only Undo can bring back a burst that it dropped. Which moves belong to one run is only tested,
as is the notice that's shown whenever a move drops a burst.

### What no proof covers

- **The model is only tested:** where the drone is at each step, its hover at the end, where the drops
  fall, which cells are inside the outline, and which ground a strip touches, on the map or off it.
  Generated plans are flown from the CSV and the resume marks by a separate model of a pilot, in
  site/src/rules/pilot.tests, and generated strips and fields are compared with exact geometry.
- **The page is only tested:** editing and Undo, laying rows, opening older and unreadable plans, when a
  trial ends, the share with no margins, and all that it draws and prints. So it's only tested that the
  list, the totals and *Save* go by the settings that the sliders show, and that a pinch, a scroll or an
  interrupted touch changes no plan. Those tests use Chromium's emulated touch, and not a real phone.
  Zooming the timeline with Ctrl and the wheel isn't tested at all, since a test tab can't send that.
- **Some things are checked as it runs:** the limits on a plan, whenever one is changed or opened, that
  spray comes down somewhere, and that the list is only made from the suggested times. The proofs say
  nothing of a call that panics or never ends.

## The model, and what the brief left open

This is a tool for tuning. Its model hasn't been checked against a real drone, and real spray can
drift further than it shows.

- The map is 96 m by 56, in cells of half a meter, and time moves in steps of 50 ms. A path can be
  3 km long. The slowest flight of that length takes a few seconds to work out after each change,
  and over half a minute if a gale blows it past many strips at the map's edge, at the widest margins.
  The examples take about a tenth of a second at those.
- Tracks are tied to the path, so a change of speed doesn't move the spray. Moving a waypoint
  stretches them with its legs, and a new path gets new tracks. Flow is for each nozzle.
- A new path's speed and flow, and *Slow for turns*, go by *Cruising speed*. Moving that changes no
  track, and the warning that full flow is too little goes by the speed track. A plan that was saved
  without one takes its track's top speed, even if that's between two steps of the slider.
- *Lay rows* gives parallel rows, a whole number of swaths apart. One that would cross the map's edge is
  shortened along its own line. One that's wholly off the map is left out, and the page says how many
  were. If none is left, the plan stays as it was.
- The drone flies just the speeds that are drawn, and turns on the spot. It hovers at the last
  waypoint while its valves close. **The boom's swing at a turn isn't checked against buffers.**
- **Spray is placed where each step starts.** The ground that's flown over during the last step before
  a valve shuts isn't checked against buffers, and at 12 m/s that's 60 cm.
- A valve is fully open or shut, one lag after it's told. One that's told to shut before it has opened
  stays shut only if the "off" takes effect no later than the "on". Otherwise it sprays between the two.
  A stretch that it would overshoot is left dry.
- The wind is steady. Spray has three sizes of droplet, which drift for as long as they take to fall.
  There are no gusts, and nothing evaporates.
- **A strip that's upwind of all three bands of droplets holds nothing off, even right under the
  drone.** The reach starts where the largest droplets land, which is 5 m downwind from 5 m up in
  8 m/s. Drips, or a lull that's past the margin, could still wet such a strip.
- A buffer is at most 15 m wide, and a larger width that's typed becomes 15 m.
- A cell that a buffer touches isn't part of the field, even inside the outline. Liquid there, or off
  the map, counts as outside the field.
- A strip can hang over the map's edge, and that part is a buffer like the rest. The suggested times go
  further, since a real creek runs on. In any wind of the range, they let no drop land off the map where
  the nearest cell is a buffer's, even if the strip is upwind. That guard goes by where drops land, and
  not by the ground between the bands. The totals and *As drawn*'s verdict don't go by it.
- A cell is on target from 80 to 120% of the target dose, and missed below 25%.
- An empty tank is refilled in full, and the trip home isn't on the timeline. The resume mark is one
  opening lag before the spray has to start again, and the drone passes it at the drawn speed. If all
  that's left of a burst is too short for the valve, that's left dry, and the mark doesn't name its
  nozzle. The drone never refills early to avoid that.
- *Refills* lists each stretch that a nozzle misses because the tank ran dry, in order, for the times
  that are on the map. That's a run of steps at which it would have let out liquid from a bottomless
  tank, and lets out none. The step in which the tank empties doesn't count. One that's missed while
  the drone hovers starts and ends at the path's end.
- The resume marks are for the times that are on the map, but the list always has the suggested ones.
  So under *As drawn*, the marks say that they don't go with it.

### Margins and trials

- The *range* is every combination of wind speed, direction, opening lag and closing lag, each within
  its margin of the set value, in steps of 0.1 m/s, 5° and 50 ms. A step below zero counts as zero, and
  one may pass a slider's top. Each is steady throughout a flight. *Lay rows* and the drafted tracks
  ignore the margins, which start at zero.
- **In still air, a speed margin guards only the set direction and its margin,** and not a breeze from
  any other.
- Suggested switches go early by the set lags. A margin takes away a step of spray only if that could
  bring a buffer into reach somewhere in the range, which includes the longest final hover.
- With other lags than the set ones, one switch can overtake the one before. As under *As drawn*, the
  valve stays shut if an "off" takes effect no later than its "on", and stays open if an "on" takes
  effect no later than the "off" before it.
- A switch gives "Margin" as its reason if the list with no margins doesn't have it at that time. Both
  lists are taken with no shortest pause.
- *As drawn* is "At risk within the margins" if some flight in the range lets out liquid with a buffer
  in reach. An open valve with no flow, or with an empty tank, doesn't count. The advice line's warnings
  about buffers come before all its other advice.
- A trial needs a margin, and changes only the flight that's shown. The list, its CSV and the range stay
  those of the plan. It isn't saved, and is no step of Undo. It ends when you end it, reload or open
  another plan, or when the plan's wind, lags or margins change, even by Undo or in another tab. A
  slider that's still held only hides it.

### The shortest pause

- A *pause* runs from sending a nozzle's "off" to sending its next "on", in the times that are suggested
  with *Shortest pause* at 0, where it starts. One that's shorter than the setting loses both its
  switches, so the nozzle sprays through, though no burst is drawn there. One that equals it stays. Each
  pause and each nozzle is judged alone, and the other switches keep their times, drawn times and reasons.
- **A pause is never sprayed through if that could bring a buffer into reach,** anywhere in the range or
  behind the guard at the map's edge. It's lengthened instead, so that the valve still gets its rest. Its
  "off" stays, and its "on" waits until the shortest pause is up, with the reason "Pause for a buffer".
  That leaves more ground dry beyond the buffer. A stretch with too little left for the valve
  by then is left dry, along with the pause after it, and the next "on" waits if it has to.
- The list says how many pauses are sprayed through, and how many are lengthened. A burst that lies in
  a pause that's sprayed through isn't left out, even if it falls between two steps.
- All that shows Suggested follows the setting, even the share with no margins and a trial, which goes
  on when it's moved. *As drawn* ignores the setting.

## The code

- site/src/rules has the model, with no vars or views. Start at run.stet, mission.stet and valve.stet.
  A nozzle's reach is in reach.stet, and the range in margins.stet. clearance.stet asks whether any wind
  of it brings a buffer into reach, which wind_groups.stet makes quick. pauses.stet applies the
  shortest pause. What gets flown is in switches.stet, switch_table.stet and refills.stet.
  waypoint_moves.stet has a run of one waypoint's moves.
- site/src/state has the plan, the trial, the playhead and what the pointer is holding.
- site/src/views draws them, and the page's tests are in site/src. Every slider has to be a
  `RangeInput`, which takes back a touch that comes to nothing.

It uses Stet's look, zoomable, gestures, data_table, undo, uploads, icons, dialog, menus, toasts,
tooltips and shortcuts. A pinch of the map is followed in views/stage.stet, since zoomable never hears
of a finger that draws or grabs. These parts were left:

- **extra/panes,** since the panels have to become one scrolling column on a phone, and the map keeps
  its shape.
- **widgets/range_slider,** since a track has many bursts, and the timeline's window is mostly slid
  along at one width, which two thumbs can't do in one move. A margin is the same either way, so it
  needs only one thumb.
- **widgets/tabs,** since the sliders and their results have to be in sight together.
- **data_table, for the liquid and coverage totals.** They're labeled figures in a fixed order with
  a sum, and not rows to sort.
