# Heating Curve for Cold Days

A district heating network loses less heat when it sends cooler water, so long as every building
stays warm. This page shows how cool it can run, which building sets that limit at each outdoor
temperature, and whose radiators to enlarge first. It runs in the browser with no server, and keeps
your plan there.

It's written in Stet, whose pages are experimental. It has only been tried in Chromium.

    stet run --watch    # serves it, with Node 22.15 or later
    stet test           # runs the tests
    stet prove          # proves the claims
    stet release        # writes the site to site/dist

## Using it

1. **Enter the buildings** in the table, or open a CSV file. It starts with a made-up district.
2. **Drag the curve.** Drag a point, or drag the line to add one. The arrow keys move a point,
   Delete removes it, and Escape abandons a drag. The columns are the lowest workable curve, colored
   by the building that sets it, and they turn red where your curve is too cool.
3. **Watch the street** for each building's room temperature and valve on the day that you pick.
4. **Point at an upgrade** to see the curve that it would allow, or press Upgrade to make it.
5. **Export** an accepted curve, as a CSV file with a whole degree for each outdoor degree.

Every change to the plan can be undone until the page is reloaded or another tab changes it.

## The model

The brief leaves the physics open. These are the choices made here, and
[laws.stet](site/src/rules/laws.stet) states the first three exactly.

- Demand is given at −20 °C, and falls in a straight line to nothing at the room's temperature.
- Radiators are rated at 75/65/20 °C. Their output goes with the 4/3 power of the geometric mean of
  how much warmer their two ends are than the room.
- A building gets **enough heat** if, within its maximum flow, there's a return temperature at which
  the water brings its demand and the radiators pass that on.
- The checked degrees are the 36 whole ones from −20 to 15 °C. The plant sends 30 to 120 °C. Between
  the curve's points, the supply is rounded down before it's checked.
- Both pipes lose heat to ground at 5 °C. A winter is 5,088 hours on one of three bell curves, which
  aren't any real place's weather.
- An upgrade enlarges one building's radiators by the chosen share. Upgrades are ranked by how many
  unworkable degrees they make workable, and then by the average drop over the 36 degrees. The heat
  saved is shown too, and can be in another order, since bigger radiators also cool the return.

Hot tap water, heat exchangers, wind, pumping and the water's cooling on its way to a building are
all left out. A real network needs a margin for them.

## The rules, and how they're kept

These are **proved** for every building and curve that can be entered. They're about the model
above, and about calls that return, so they don't rule out a panic.

- The check accepts a curve exactly when every building gets enough heat at every checked degree.
- Return water is never warmer than supply water, for each building, warm or cold, and for the mix
  that reaches the plant. No building draws more than its maximum flow.
- The flow and return that are solved for a warm building do deliver its demand.
- There's a file to export exactly when the check accepts the curve. It has one whole-degree point
  for each checked degree, and every building gets enough heat at each point.
- At each degree, every supply from the lowest workable one up heats every building, and no lower
  one does. The building that's named really is cold a degree below it, or at 120 °C if nothing works.
- The upgrades that are listed are in order of their figures. Working those out is only tested.

These are **only tested**, mostly against the same physics in floats and in closed form:

- The supply between two points, and that "Drop to lowest" lands exactly on the lowest curve. The
  proved check still judges whatever curve they give.
- That a warm building's flow is the least that will do, how cold a cold one gets, the value of the
  mixed return, the winter's hours and the pipe losses.
- How far each upgrade lowers the curve, and that no building that's left out would lower it.
- Reading and writing the buildings' CSV, and all that the page draws and does. That includes
  refusing to accept or export a curve when there are no buildings.

## The code

site/src/rules has the types, the physics and the claims, with no vars or views. site/src/state.stet
holds the plan and its history, and site/src/views draws it.

The page uses Stet's look, data table, dialog, toasts, tooltips, shortcuts, uploads, icons and undo.
It leaves extra/gestures, which is for panning and zooming, since the chart does neither. It also
leaves the data table's editable grid, because a new building needs all its fields at once, and a
form has room to say what each one means.
