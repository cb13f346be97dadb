# Heating Curve for Cold Days

A district heating network loses less heat when it sends cooler water, so long as every building
stays warm. This page shows how cool it can run, which building sets that limit at each outdoor
temperature, and whose radiators to enlarge first. It runs in the browser with no server, and keeps
your plan there.

It's written in Stet, whose pages are experimental. It has only been tried in Chromium.

    stet run --watch    # serves it, with Node 22.15 or later
    stet test           # runs the tests
    stet prove          # proves the claims
    stet release        # writes the site to site/dist

## Two limits

1. **The lowest curve is the aim, and it isn't always the one that loses least.** At its limit, a
   building with small radiators and a large flow sends back a lot of hot water. So a warmer curve can
   lose a little less than the lowest, and an upgrade can lose heat. It then reads "loses 19.4 MWh
   more", and keeps its rank. No curve of least loss is drawn.
2. **One plan is saved, and nothing asks first.** What Remove all buildings, Load the sample and Open
   CSV replace is gone after a reload or another tab's change. A killed browser can lose the last
   minute's changes, and a reload loses a form that's open. A saved plan that can't be read is set
   aside at the next change, where only the browser's tools can reach it.

## Using it

1. **Enter the buildings** in the table, or open a CSV file. It starts with a made-up district.
2. **Set the margin,** "Cooling on the way", beside the pipes' settings. It's in whole degrees from 0
   to 10, and it's 0 in the sample and in a plan that was saved without one. Opening a file or
   removing buildings keeps it, and changing it moves no point of your curve or of today's. An
   accepted verdict says which margin it allows for.
3. **Drag the curve.** Drag a point, or drag the line to add one. The arrow keys move a point,
   Delete removes it, and Escape abandons a drag. The columns are the lowest workable curve, colored
   by the building that sets it, and they turn red where your curve is too cool. The points' labels never
   overlap each other. A point within two degrees of a labeled one goes without, and the selected
   point always has its own.
4. **Watch the street** for each building's room temperature and valve on the day that you pick, and
   for who sets that day's limit. With more than seven buildings, the one that needs the hottest water
   that day comes first, and so on down. Ties keep the list's order.
5. **Point at an upgrade** to see the curve that it would allow, or press Upgrade to make it.
6. **Draw the curve that you're aiming for.** While it leaves anyone cold, "Work for this curve" lists
   what it would take. It's under the street, and the verdict links to it.
7. **Export** an accepted curve, as a CSV file with a whole degree for each outdoor degree.
   **Export 8 points** gives just the rows for every fifth degree, whether or not you have a point
   there. The plant's controller follows straight lines between them, rounded down, so those lines
   are checked too, at all 36 degrees and with the margin. They may be cooler than your curve. If
   they'd leave a building cold, pressing the button gives no file, and a notice says who and when.
   No row is raised for you. Both buttons are disabled while your curve isn't accepted, and neither
   changes your plan.

Savings are measured from **today's curve**. Opening a CSV file or removing the last building drops it
if it still has the sample's points, and any other stays. With none, nothing is drawn for today or
compared with it, until you draw the curve that the plant runs now and press "Make yours today's
curve". Undo and Load the sample bring it back. Nothing else drops it, so the sample's stays in a
district that was made by changing the sample a building at a time, or that was saved with it.

The last 200 changes can be undone, until the page is reloaded or another tab changes the plan. A tab
that has missed another's change catches up at the next change, export or saved work list, and asks you
to try again.

Ctrl+Z and Ctrl+Shift+Z do what Undo and Redo do, even with the cursor in "Send" or a setting. But
once you type there, and until you enter that or leave the field, they only take back that typing and
put it back. In a building's form, they only work on the latest typing, and only from its own field.

A CSV file of buildings has the columns that Save CSV writes. It may leave out `room_c`, for rooms at
20 °C, but only if it has no other column that could be meant for it. Between semicolons, tabs or
bars, its figures may have a decimal comma. Whatever the separator, a figure that ends in a point or a
comma and exactly three digits is refused, since it could be two numbers. That goes for a demand of
1.500 or 1,500, and even a flow of 5.200, so write 1500, 1.5 or 5.2. Save CSV never writes one.

A supply or a setting is entered when you press Enter or leave its field. If you leave by pressing a
button, it's entered as you let go, and then the button does its job, unless that has disabled it.
One that's refused gives its range, and changes nothing. A CSV file that's refused says which line
and column is wrong, and what's allowed there.

If pressing either export is what enters a supply or a setting, and that's refused, there's no file,
and a notice says that nothing was exported. The same goes for one that's turned down because the tab
had missed another's change. The next press exports the plan as it's shown.

A notice that the 8 points weren't exported, or that a file wasn't opened, stays for 20 seconds, even
while you mend the curve. It goes sooner once that has worked, and a newer refusal replaces it.
"Nothing was exported" is the same, and goes once either export has worked.

## Work for this curve

The list has a row for each building that's cold at any checked degree, with the margin. It follows a
drag once that's let go. A building is as many **degrees short** as the curve would have to rise for
it at its worst outdoor degree, even past 120 °C. It's offered three ways to stay warm at all 36:

- **Radiators:** the smallest size that does it, to 0.1 kW, with its flow as it is.
- **Flow:** the smallest maximum flow that does it, to 0.01 m³/h, with its radiators as they are.
- **Both:** the least whole percent that does it. Each is rounded up to its step, and stops at its limit.

A way that can't do it within 20000 kW and 500 m³/h can't be picked. If none can, the building is
**beyond help**, and its row gives every outdoor degree at which both limits leave it cold. Those come
first. Within each group the most degrees short comes first, and ties keep the list's order.

A row starts on the way that grows least, adding the exact shares by which its radiators and its flow
grow, and ties go in the order above. A **pick** stays while the curve or the settings change, even
while its building is warm, and gives way to the suggestion only while it can't do it. Pressing the
way that a row is already on picks it too. Any change to the buildings clears all picks, even by Undo
or in another tab, and so does a reload. Picking isn't a step to undo.

The summary counts every row, and adds up the picked work. It gives what your curve would lose after
that, and compares it with what today's curve loses on the buildings as they are now. **Do the work**
makes every picked change, as one step to undo. While a building is beyond help, that's disabled and
no loss is given. **Save work list** downloads every row in order, with the picks, written as Save CSV
writes. Work that's only listed counts for nothing in the check or the export.

## The model

The brief leaves the physics open. These are the choices made here, and
[laws.stet](site/src/rules/laws.stet) states the first three exactly, and what
follows for a warm building's valve and a cold one's rooms.

- Demand is given at −20 °C, and falls in a straight line to nothing at the room's temperature.
- Radiators are rated at 75/65/20 °C. Their output goes with the 4/3 power of the geometric mean of
  how much warmer their two ends are than the room.
- A building gets **enough heat** if, within its maximum flow, there's a return temperature at which
  the water brings its demand and the radiators pass that on.
- The checked degrees are the 36 whole ones from −20 to 15 °C. The plant sends 30 to 120 °C. Between
  the curve's points, the supply is rounded down before it's checked.
- Every building gets water that's cooler than the plant sends by the **margin**, even if that's under
  30 °C or cooler than its rooms should be. Its flow, return and rooms are solved with that water, and
  the check, the export, the lowest curve, the limits and the upgrades all go by it. The curve, the
  exported file, "Lowest workable" and "Needs supply" give what the plant sends.
- Both pipes lose heat to ground at 5 °C, the supply pipe at the temperature sent and the return pipe
  at the return as solved. All three curves' losses use the same margin. A winter is 5,088 hours on
  one of three bell curves, which aren't any real place's weather.
- The building that sets a limit is the one that needs the hottest water, even if that's more than
  the plant can send. If two need the same, it's the first in the list.
- An upgrade enlarges one building's radiators by the chosen share. Upgrades are ranked by how many
  unworkable degrees they make workable, and then by the average drop over the 36 degrees. The heat
  saved is shown too, and can be in another order, since bigger radiators also cool the return.

The margin covers the water's cooling on its way, and is the same for every building and every day.
Hot tap water, heat exchangers, wind and pumping are left out, so a real network needs room for them.

## The rules, and how they're kept

These are **proved** for every building, curve and margin that can be entered. They're about the model
above, with heat in whole watts, flow in whole liters an hour, and temperatures in hundredths of a
degree. A supply is what the plant sends, and each building is judged by the water that reaches it.
Apart from the downloads, the proofs cover the calculations. That the page gives them what you
entered, and shows their answers, is only tested.

- **The check** accepts a curve exactly when there's a building, and every building gets enough heat
  at every checked degree. It lists just the degrees that are too cool, the buildings that go cold,
  and those that even 120 °C can't heat.
- **The supply that's checked** is the dragged point's where there is one. Between two points it's
  on the drawn line, or less than a degree under it. Adding, moving or removing a point changes no
  other point. "All +1°" and "All −1°" move every point by a degree, but never past 30 or 120 °C.
- **The export.** There's a file exactly when the check accepts the curve. It has that curve's supply,
  in whole degrees, for each of the 36 outdoor degrees, and every building gets enough heat at each.
- **The eight points.** There's a file exactly when the check accepts both the curve and the lines
  through its supply at every fifth degree. It has just those eight supplies, in order, each a whole
  degree from 30 to 120 °C. A controller that follows straight lines between them, rounded down, gives
  every building enough heat at every checked degree.
- **The page downloads** in just four places: Save CSV, Save work list, Export curve and Export 8
  points. Each export is made from your curve, and checked with the plan's margin and all of its
  buildings as they are, so work that's only listed counts for nothing there.
- **Return water** is never warmer than the water that reaches the buildings, for each of them, warm
  or cold, and for the mix that gets back to the plant.
- **A warm building** gets its demand from the least flow that will do, which is within its maximum.
  **A cold one** draws its maximum, and its rooms are at the warmest that this can keep them.
- **The mains** carry the sum of every building's flow, warm or cold. Their return is the mean by
  flow, rounded up. What the two pipes lose at each degree is right to within a milliwatt.
- **The lowest workable supply.** At each degree, every supply from it up heats every building, and
  no lower one that the plant can send does. The lowest curve sends exactly those supplies. It exists
  whenever some curve heats every building, and it's nowhere above such a curve.
- **The building that sets the limit** is cold a degree below it, or at 120 °C if nothing works. No
  other needs hotter water, even where several need more than 120 °C. The "Limit set by" strip gives
  each building just the degrees at which it sets the limit.
- **The upgrades.** A building is listed, once, exactly when enlarging its radiators alone by the
  chosen share lowers the lowest curve somewhere or makes a degree workable. Each upgrade's curve,
  workable degrees, total drop and largest drop are right. The most degrees made workable comes first,
  and then the greatest total drop. Making one changes only that building's radiators, and never
  leaves anyone cold at a supply that worked.
- **The work list** has each building that the curve leaves cold, once, and no other. Raising the
  whole curve by its degrees short would keep it warm, and one degree less wouldn't. Those beyond help
  come first, and then the most degrees short. A building is beyond help exactly when both limits
  leave it cold at some degree, and just those degrees are given.
- **Each way that's offered** keeps its building warm at every checked degree, and no fewer steps
  would. A step is 0.1 kW, 0.01 m³/h or, for "Both", one percent. A way is withheld only if it can't
  do it within the limits. "Both" rounds each size up, and stops it at its limit.
- **The way that a row is on** is its pick if that's offered, and otherwise one that grows least. The
  totals add up just what those ways add.
- **Doing the work** is possible exactly when no building is beyond help. Whatever was picked, the
  curve then heats every building. Each cold building gets the way that its row is on, which changes
  only its radiators and flow and makes neither smaller. No other building changes.
- **A street of more than seven** has every building, and none needs hotter water than the one before.
- **Saving or removing a building** loses no other, and a new one gets an id that's unused.
- **Opening a CSV file, or removing every building,** drops today's curve exactly when it has the
  sample's points. Neither changes the margin, your curve or the other settings. Load the sample is
  different: it replaces all of those.
- **The points that are labeled** are at least three degrees apart, and include the selected one.

Solving a building, moving the curve's points, the check, both exports, the lowest curve, the ranking,
and listing and doing the work are also proved to end without a panic. The other proofs are about
calls that return. Those about downloads rest on Stet's experimental model of a page, and all of
them trust its libraries.

These are **checked at run time:**

- That what's typed, opened or loaded is within its range, and that a saved curve's points are in
  order.
- That no two buildings in a plan share an id. "Listed once" and "only that building" rely on this.
- That the lowest curve and the strip are given a limit for each of the 36 degrees.

These are **only tested:**

- That the laws are the physics described above, against a model in floats and in closed form.
- The winter's hours, the total of its losses, the heat that an upgrade saves, and a valve's percent.
- That the first in the list is named when two buildings need the same supply, and how ties go in
  the work list, among its ways and in the street.
- How long a pick lasts, and the loss after the work.
- Reading and writing the buildings' CSV, with its rule on figures such as 1.500, writing the work
  list, and the words of each refusal.
- That exporting changes nothing in the plan, when its buttons are disabled, and that the notice for
  eight points that are refused names the right buildings and degrees.
- That a file comes only when the plan has what its fields showed at the press, and when a refusal's
  notice goes.
- That Ctrl+Z reaches no other field, and that a press which enters something still does its job.
- That three degrees of the chart are room enough for a label.
- That what you type or drag gets into the plan, the margin included, and that the plan is saved. An
  export is proved against the plan, whatever is in it.
- That each control uses the right rule, on the buildings, curve, margin, picks and degree that are on
  screen, and keeps its answer. That includes the building's form, Open CSV and Do the work.
- The last step of each download, which hands its text to the browser.
- All else that the page draws and does, including Undo, when the street is reordered, and how
  figures are rounded for show.

## The code

site/src/rules has the types, the physics and the claims, with no vars or views. site/src/state.stet
holds the plan and its history, and site/src/views draws it.

The page uses Stet's look, data table, dialog, toasts, tooltips, shortcuts, uploads, icons and undo.
It leaves extra/gestures, which is for panning and zooming, since the chart does neither. It also
leaves the data table's editable grid, because a new building needs all its fields at once, and a
form has room to say what each one means.
