# Heating Curve for Cold Days

A district heating network loses less heat when it sends cooler water, so long as every building
stays warm. This page helps its operator choose the **curve**, which says how hot a **supply** of
water the plant sends at each outdoor temperature. It shows how cool the network can run, which
building sets that limit, and whose radiators to enlarge first. It runs in the browser with no
server, and keeps your plan there.

## From a CSV file to an exported curve

You need Stet, and Node 22.15 or later. Run this in the project's folder, and open the address that it
prints. The page has only been tried in Chromium.

    stet run --watch

The page starts with a made-up district, called the sample. To put your own in its place, save these
lines as `buildings.csv`. Each gives a building's heat demand, the size of its radiators, its maximum
flow and how warm its rooms are kept.

    name,demand_kw,radiators_kw,max_flow_m3h,room_c
    School,100,120,1.5,20
    Clinic,200,190,12,22

1. Press **Open CSV**, above the table of buildings, and choose that file.
2. Type 2 in **Cooling on the way**, at the foot of the page, and press Enter. This is the **margin**,
   which is how many degrees the water cools before it reaches the buildings.
3. Press **Drop to lowest**, above the chart. The page says "Accepted", since both buildings stay
   warm. The strip under the chart shows that School sets the limit from −20 to 9 °C, and Clinic from
   10 to 15 °C.
4. Press **Export curve**. You get `heating-curve.csv`, whose 36 rows each have an outdoor degree and
   its supply. Among them are `-20,103`, `0,66` and `15,39`.

From there, you can drag the curve, and watch the street under the chart to see who goes cold. While
anyone does, "Work for this curve" lists the radiators or flow that would keep them warm.

## What is proved, and what is only tested

### Proved

These rules are proved for every building, curve and margin that can be entered. They're about
[the model](#the-model), which says when a building is warm, and not about real buildings. The
**checked degrees** are the 36 whole outdoor degrees from −20 to 15 °C.

- **The check** accepts a curve exactly when there's a building, and every building is warm at every
  checked degree. It lists just the degrees that are too cool, the buildings that go cold, and those
  that even 120 °C can't heat.
- **The supply that's checked** is a point's own where the curve has one, and between points it's the
  drawn line, rounded down. Adding, moving or removing a point changes no other. "All +1°" and
  "All −1°" move every point by a degree, but never past the plant's range of 30 to 120 °C.
- **Export curve** has a file exactly when the check accepts the curve. It has that curve's supply, in
  whole degrees, for each checked degree, and every building is warm at each.
- **Export 8 points** gives just the same rows for every fifth degree, in order, whether or not you
  have a point there. The plant's controller follows straight lines between them, rounded down, which
  may be cooler than your curve. There's a file exactly when the check accepts both your curve and
  those lines, so the controller leaves nobody cold.
- **The page downloads** in just four places, which are Save CSV, Save work list and the two exports.
  Each export is made from your curve, and checked with the plan's margin and all of its buildings as
  they are. Work that's only listed counts for nothing there.
- **Return water** is never warmer than the water that reaches the buildings. That holds for each of
  them, warm or cold, and for the mix that gets back to the plant.
- **A warm building** gets its demand from the least flow that will do, which is within its maximum.
  A cold one draws its maximum, and its rooms are at the warmest that this can keep them.
- **The mains** carry the sum of every building's flow, and their return is the mean by flow, rounded
  up. What the two pipes lose at each degree is right to within a milliwatt.
- **The lowest workable supply** at a degree heats every building, as does any above it, and no lower
  one that the plant can send does. The lowest curve sends exactly those supplies. It exists whenever
  some curve heats every building, and it's nowhere above such a curve.
- **The building that sets the limit** is cold a degree below it, or at 120 °C if nothing works. No
  other needs hotter water, even where several need more than 120 °C. The "Limit set by" strip gives
  each building just the degrees at which it sets the limit.
- **An upgrade** enlarges just one building's radiators, by the share that you choose but not past
  20000 kW, and never leaves anyone cold at a supply that worked. It's listed, once, exactly when it
  lowers the lowest curve somewhere or makes a degree workable. Its curve, workable degrees, total drop
  and largest drop are right. The most degrees made workable comes first, and then the greatest total
  drop.
- **The work list** has each building that the curve leaves cold, once, and no other. Its **degrees
  short** are the fewest by which the whole curve would have to rise to keep it warm, even past
  120 °C. It's **beyond help** exactly when 20000 kW of radiators and 500 m³/h of flow leave it cold at
  some degree, and just those degrees are given. Those beyond help come first, and within each group
  the most degrees short.
- **Each way to warm a building** is offered unless it can't do that within those two limits. It keeps
  the building warm at every checked degree, and no fewer steps would. "Radiators" grows just them, in
  steps of 0.1 kW, and "Flow" grows just that, in steps of 0.01 m³/h. "Both" grows the two by a whole
  percent, rounds each up to its step, and stops each at its limit.
- **The way that a row is on** is the one that you picked, while that's offered. Otherwise it's one
  that grows least, adding the exact shares by which the radiators and the flow grow. The totals add
  up just what those ways add.
- **Do the work** is possible exactly when no building is beyond help. Whatever was picked, the curve
  then heats every building. Each cold building gets the way that its row is on, which changes only
  its radiators and flow and makes neither smaller. No other building changes.
- **A street of more than seven** has every building, and none needs hotter water that day than the
  one before.
- **Saving or removing a building** loses no other, and a new one gets an id that's unused.
- **Opening a CSV file, or removing the last building,** drops [today's curve](#savings) exactly when
  it still has the sample's points. Apart from that, it changes only the buildings.
- **The points that are labeled** are at least three degrees apart, and include the selected one. A
  point goes without only if it's within two degrees of a labeled one.

Solving a building, moving the curve's points, the check, both exports, the lowest curve, the ranking,
and listing and doing the work are also proved to end without a panic. The other proofs are about
calls that return. Those about downloads rest on Stet's experimental model of a page, and all of them
trust its libraries.

### Checked as the page runs

- Whatever is typed, opened or loaded is within its range, and a saved curve's points are in order.
- No two buildings in a plan share an id. The proofs that list or change a building once rely on this.
- The lowest curve and the strip are given a limit for each checked degree.

### Only tested

Apart from the downloads, the proofs cover the calculations and not the page. So it's only tested that
what you type or drag gets into the plan, and that the plan is saved. The same goes for each control
using the right rule on what's on screen and keeping its answer, for all that's drawn, and for handing
a download's text to the browser. An export is proved against the plan, whatever is in it.

The winter's hours, its total loss, the heat that an upgrade saves, the loss after the work, a valve's
percent and how figures are rounded for show are only tested. So is the rest of what the page does,
which the finer rules below describe, such as reading and writing CSV, ties, picks, notices and Undo.
The model's laws are tested against a separate model of the same physics, in floats and in closed
form.

## The finer rules

### The chart and the street

Drag a point to move it, or drag the line to add one. The arrow keys move the selected point, Delete
or Backspace removes it, and Escape abandons a drag. The points' labels never overlap.

The columns are the lowest workable curve, colored by the building that sets it, and they turn red
where your curve is too cool. Pointing at an upgrade draws the curve that it would allow, and pressing
Upgrade makes it. The street shows each building's room temperature and valve on the day that you
pick, and who sets that day's limit.

If two buildings need the same water, the earlier in the list sets the limit. Ties in the street and
in the work list keep the list's order too.

### Typing a supply or a setting

A supply or a setting is entered when you press Enter or leave its field. If you leave by pressing a
button, it's entered as you let go, and then the button does its job, unless that has disabled it. An
entry that's refused gives its range, and changes nothing.

The margin is in whole degrees from 0 to 10, and changing it moves neither your curve nor today's.
It's 0 in the sample, and in a plan that was saved without one. An accepted verdict says which margin
it allows for.

### Exporting

Both exports are disabled while your curve isn't accepted, and neither changes your plan. If the lines
between the 8 points would leave a building cold, pressing that button gives a notice of who and when.

If pressing either export is what enters a supply or a setting, and that's refused or the tab had
missed another's change, there's no file. A notice says that nothing was exported, and the next press
exports the plan as it's shown.

Those two notices, and the one for a CSV file that wasn't opened, stay for 20 seconds, even while you
mend the curve. A newer refusal of the same thing replaces each, and each goes sooner once that thing
has worked. For "Nothing was exported", either export will do.

### Buildings and their CSV files

Buildings can be entered in the table, or opened from a file that has the columns that Save CSV
writes. It may leave out `room_c`, for rooms at 20 °C, but only if it has no other column that could
be meant for it. Between semicolons, tabs or bars, its figures may have a decimal comma. If a file is
refused, the notice says which line and column is wrong, and what's allowed there.

Whatever the separator, a figure that ends in a point or a comma and exactly three digits is refused,
since it could be two numbers. That goes for a demand of 1.500 or 1,500, and even a flow of 5.200, so
write 1500, 1.5 or 5.2. Save CSV never writes one.

### Work for this curve

The list is under the street, and the verdict links to it. It follows a drag once that's let go. Ways
that grow equally are preferred in the order Radiators, Flow, Both.

Pressing a way **picks** it, even if its row was already on it, and that isn't a step to undo. A pick
stays while the curve or the settings change, even while its building is warm or its way isn't
offered. Any change to the buildings clears all picks, even by Undo or in another tab, and so does a
reload.

The summary counts every row. Unless a building is beyond help, it gives what your curve would lose
after the work, and compares that with what today's curve loses on the buildings as they are now.
Do the work is one step to undo. Save work list downloads every row in order, with the picks, written
as Save CSV writes.

### Savings

Savings are measured from **today's curve**. With none, nothing is drawn for today or compared with
it, until you draw the curve that the plant runs now and press "Make yours today's curve". Undo and
Load the sample bring back the sample's once it's been dropped. It isn't dropped from a district that
was made by changing the sample a building at a time, or that was saved with it.

The lowest curve is the aim, but it isn't always the one that loses least, and no curve of least loss
is drawn. At its limit, a building with small radiators and a large flow sends back a lot of hot
water. So a warmer curve can lose a little less, and an upgrade can read "loses 19.4 MWh more". The
heat that an upgrade saves counts its cooler return too, and plays no part in its rank.

### Undo and the saved plan

The last 200 changes can be undone, until the page is reloaded or another tab changes the plan. A tab
that has missed another's change catches up at the next change, export or saved work list, and asks
you to try again.

Ctrl+Z and Ctrl+Shift+Z do what Undo and Redo do, even with the cursor in "Send" or a setting. But
once you type there, and until you enter that or leave the field, they only take back that typing and
put it back. In a building's form, they only work on the latest typing, and only from its own field.

One plan is saved, and nothing asks before replacing it. Open CSV and Remove all buildings replace the
buildings, and Load the sample replaces the curves and settings too. What they replace is gone once it
can't be undone. A killed browser can lose the last minute's changes, and a reload loses a form that's
open. A saved plan that can't be read is set aside at the next change, where only the browser's tools
can reach it.

### Known faults

- Alt+←, the browser's key for Back, lowers the selected point. Page Up and Page Down move it by five,
  even after a press elsewhere in its column.
- After another tab's change, a notice's "Take it back" can point to an Undo that's disabled. F8, the
  key for the notices, doesn't reach that button behind a newer refusal of an export or a file.
- Editing a building whose name has a line break joins its words.
- Save CSV doesn't catch up with a change that its tab has missed.
- A held arrow key runs on in a large district.

## The model

The brief leaves the physics open, and these are the choices made here.
[laws.stet](site/src/rules/laws.stet) states the first three exactly, and what follows for a warm
building's valve and a cold one's rooms. Heat is in whole watts, flow in whole liters an hour, and
temperatures in hundredths of a degree.

- Demand is given at −20 °C, and falls in a straight line to nothing at the room's temperature.
- Radiators are rated at 75/65/20 °C. Their output goes with the 4/3 power of the geometric mean of
  how much warmer their two ends are than the room.
- A building is **warm** if, within its maximum flow, there's a return temperature at which the water
  brings its demand and the radiators pass that on.
- On every day, every building gets water that's cooler than the plant sends by the margin, even if
  that's under 30 °C or cooler than its rooms should be. All that's worked out for it uses that water.
  The curve, the exported files, "Lowest workable" and "Needs supply" give what the plant sends.
- Both pipes lose heat to ground at 5 °C, the supply pipe at the temperature sent and the return pipe
  at the return as solved. Your curve, today's and the lowest all use the same margin for this.
- A winter is 5,088 hours on one of three bell curves, which aren't any real place's weather.

Hot tap water, heat exchangers, wind and pumping are left out, so a real network needs room for them.

## The code

It's written in Stet, whose pages are experimental.

    stet test           # runs the tests
    stet prove          # proves the claims
    stet release        # writes the site to site/dist

site/src/rules has the types, the physics and the claims, with no vars or views. site/src/state.stet
holds the plan and its history, and site/src/views draws it. To follow a typed number from key to
plan, start at [entry.stet](site/src/views/entry.stet).

The page uses Stet's look, data table, dialog, toasts, tooltips, shortcuts, uploads, icons and undo.
It leaves extra/gestures, which is for panning and zooming, since the chart does neither. It also
leaves the data table's editable grid, because a new building needs all its fields at once, and a
form has room to say what each one means.
