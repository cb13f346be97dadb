# Reviews

## 2027-01-09, at 5c0ee54

One bug, which is in the page and not in its rules. No proved rule failed.

### The bug

**Ctrl+Z in the "Send" field resets the margin, out of sight, and a refused curve can then be
exported.** It was seen in Chromium, at 1400 × 900, starting from the sample.

- **Input.** Type 3 in "Cooling on the way" and press Enter. Scroll back to the chart. Press "Drop to
  lowest", and then "All −1°", so the verdict is "Not accepted". Click in "Send", and press Ctrl+Z
  once. Then click the page's heading.
- **Right answer.** Ctrl+Z is the page's key for Undo. It should take back the latest change, "All
  −1°", or else touch nothing but the field that has the cursor. Either way the margin stays 3, and
  no file has less than 109 at −20 °C.
- **What it did.** Nothing on screen changed at Ctrl+Z, but the margin's field, some 900 px below the
  window, went to 0. The click saved that, with no notice. "All −1°" still stood, and the verdict
  became "Accepted", "With no margin for cooling". Those words are the only sign of it in view.
- **The harm.** "Export curve" then gives `-20,108`. With the margin that was entered, that curve
  leaves Old School, Mill Flats and Care Home cold. The Undo button brings the margin back, until a
  reload.
- **It also happens** in taking back a mistyped supply. After "All −1°", type 70 in "Send", press
  Enter, and press Ctrl+Z twice, since the first press leaves the chart as it is. A route length of
  9000 went back to 6500 as the margin did.

### For the owner to decide

These may all be deliberate, and README.md names or implies each. Each was tried, and could hurt.

1. **"Export 8 points" refuses the lowest curve, as a rule.** After "Drop to lowest" it gave no file
   in the sample, nor in any of 65 random districts. Each refusal was right. Its red notice stays up
   after a later export has worked.
2. **Between commas, `1.500` is one and a half.** The row `Tower,1.500,900,20,20` opens as 1.5 kW, and
   the curve is accepted. At 1500 kW, no curve can work. The form refuses the same figure as
   ambiguous, and so does a file with semicolons.
3. **Nothing asks before the plan is replaced.** "Load the sample" also replaces the margin, the
   pipes and your own curve for today, and after a reload they're gone. A building that was removed a
   second before the browser was killed came back. A saved plan that can't be read gives way to the
   sample, with a warning.
4. **Savings can be measured from the made-up curve.** Add `Hall` (100 kW, 400 kW, 10 m³/h) to the
   sample, remove the other seven one by one, and press "Drop to lowest". It reads "405.2 MWh less
   than today, or 46.3%", though today's curve was never entered.
5. **The lowest curve can lose more than a warmer one.** With `Hall,100,400,10` and `Baths,100,70,50`,
   it loses 949.1 MWh, and 936.9 after "All +1°".
6. **Save CSV doesn't catch up with another tab,** as the other three downloads do. With a missed save
   planted in storage, it wrote the old seven buildings in place of the saved two, and said nothing.
   A tab that was really frozen caught up when it woke.

### What was tried

All of it was on the built site, in Chromium.

- **The rules,** against a separate model, on 90 random districts with three curves each. They had
  twins, sizes at the limits, and margins of 0, 3 and 10. The verdict, both exports, the lowest curve,
  the upgrades' order, the work list's order and sizes, its file and "Do the work" all agreed. Losses
  were within 0.1%.
- **Files.** Some 70 odd ones by hand, such as cut short, one inside another, other encodings and line
  breaks in names, and 1,200 damaged at random. None caused a panic. Figures were also typed into the
  form, in English and German.
- **The page.** Quick taps, double clicks, a drag that's abandoned or leaves the chart, exporting with
  a supply half typed, a table that shrinks under its page, two tabs, full storage and damaged saves.
  With 36 points, no labels overlapped at seven widths from 360 to 1400 px.
- **Size.** The slowest step took 1 s with 200 buildings, 7 s with 2,000 and 29 s with 10,000.

## 2027-01-09, a second look, at 01954ca

Four small bugs, all in the page. None gave a wrong verdict, or a file that leaves a building cold.
The code hasn't changed since the review above, so its bug is still open, and is worse than these.

### The bugs

Each starts from the sample, in Chromium at 1400 × 900.

**1. After a margin is typed, the next press can be lost, and "Do the work" takes the button's place.**

- **Input.** Press "Drop to lowest". Scroll to the foot of the page, and type 3 in "Cooling on the
  way", without Enter. Press "Add a building".
- **Right answer.** The margin is entered and the form opens, since that's the button that was pressed.
- **What it did.** The margin was entered, but no form opened. The work list appeared during the press
  and moved the buildings down some 320 px, which left "Do the work" under the pointer. A second press
  there, a second later, enlarged three buildings. That has a notice, and can be undone.
- **It also happens** by touch, and to Save CSV, Open CSV, Remove and Load the sample. Save CSV gave no
  file and no notice. It worked when Enter was pressed first, or when the margin left nobody cold.

**2. Alt+←, the browser's key for Back, lowers the curve and saves it.**

- **Input.** Click the point at −20 °C, which is at 115, and press Alt+←.
- **Right answer.** The curve stays as it is. README.md gives a point the arrow keys, and this is the
  browser's own shortcut.
- **What it did.** The page canceled the key, and moved the point to 114 with no notice. After a reload
  it was still there, with nothing to undo, and the export had `-20,114`.

**3. "Take it back" sends you to an Undo that's disabled.**

- **Input.** With two tabs open, remove Library in the first, and press "All +1°" in the second. Go
  back to the first while its notice is up, and press "Take it back".
- **Right answer.** It says that the removal can't be taken back. README.md has another tab's change
  end the history.
- **What it did.** It said "The plan has changed since then. Use Undo to step back." Undo was disabled.

**4. Editing a building's demand can change its name.**

- **Input.** Open a file with the row `"Old↵School",420,560,5.2,18`, where ↵ is a line break, as in a
  spreadsheet's cell of two lines. Edit it, change only the demand, and save.
- **Right answer.** The name is still two words, since it wasn't touched.
- **What it did.** It was saved as `OldSchool`.

### For the owner to decide

1. **Page Down can move the curve when you meant to scroll.** Press the chart well under the point at
   −6 °C, to see that day's street. That selects the point too, and two presses of Page Down take it
   from 93 to 83, still "Accepted". After a press one column over, the same key scrolls. Neither the
   page nor README.md mentions Page Up or Page Down.
2. **A refused margin doesn't stop the export that it was typed for.** Press "Drop to lowest", type 2.5
   as the margin, and press "Export curve" without Enter. A notice refuses the 2.5, but the same press
   downloads `-20,106`, checked with no margin. With 3, there's no file.
3. **A held arrow key runs on in a large district.** After "Drop to lowest", a second's worth of
   repeats, 30 in all, took 4 s with 200 buildings, 8 s with 500 and 26 s with 2,000. A step of a drag
   took 0.1, 0.25 and 0.6 s.

### What was tried

All of it was on the built site, in headless Chromium. The rules that the first review compared with
a model weren't compared again.

- **Random sessions,** 1,200 steps in all, of edits, drags, picks, upgrades, sorting, Undo and Redo.
  After each step the history, the fields and the points agreed with the saved plan, and each radio
  button with its row's way. The table's flows and returns, and the street's rooms and valves, agreed
  with a model in floats. Undo goes back just 200 steps.
- **Coming and going.** Back, with and without the browser's page cache and another tab's change,
  Back from "See the work", and storage that's blocked or cleared.
- **Entries.** The settings and an unchanged form in ten locales, sorting by every column, and 15 odd
  names, which were refused or came back the same through Save CSV. A dozen more files, such as with a
  blank room or a row of totals. No figure was misread.
- **Hands.** Keys, the wheel and the right button during a drag, two fingers at once, taps on a slowed
  phone, and drags in short, scrolled windows. Ctrl+Z in the form, on a slider, a select and a radio
  button left the margin alone.
