# Reviews

## 2027-01-09, at 5c0ee54

One bug, which is in the page and not in its rules. No proved rule failed.

### The bug

**Ctrl+Z in the "Send" field resets the margin, out of sight, and a refused curve can then be
exported.** It was seen in Chromium, at 1400 × 900, starting from the sample.

- **Input.** Type 3 in "Cooling on the way" and press Enter. Scroll back to the chart. Press "Drop to
  lowest", and then "All −1°", so the verdict is "Not accepted". Click in "Send", and press Ctrl+Z
  once. Then click the page's heading.
- **Right answer.** Ctrl+Z is the page's key for Undo. It should take back the latest change, "All
  −1°", or else touch nothing but the field that has the cursor. Either way the margin stays 3, and
  no file has less than 109 at −20 °C.
- **What it did.** Nothing on screen changed at Ctrl+Z, but the margin's field, some 900 px below the
  window, went to 0. The click saved that, with no notice. "All −1°" still stood, and the verdict
  became "Accepted", "With no margin for cooling". Those words are the only sign of it in view.
- **The harm.** "Export curve" then gives `-20,108`. With the margin that was entered, that curve
  leaves Old School, Mill Flats and Care Home cold. The Undo button brings the margin back, until a
  reload.
- **It also happens** in taking back a mistyped supply. After "All −1°", type 70 in "Send", press
  Enter, and press Ctrl+Z twice, since the first press leaves the chart as it is. A route length of
  9000 went back to 6500 as the margin did.

### For the owner to decide

These may all be deliberate, and README.md names or implies each. Each was tried, and could hurt.

1. **"Export 8 points" refuses the lowest curve, as a rule.** After "Drop to lowest" it gave no file
   in the sample, nor in any of 65 random districts. Each refusal was right. Its red notice stays up
   after a later export has worked.
2. **Between commas, `1.500` is one and a half.** The row `Tower,1.500,900,20,20` opens as 1.5 kW, and
   the curve is accepted. At 1500 kW, no curve can work. The form refuses the same figure as
   ambiguous, and so does a file with semicolons.
3. **Nothing asks before the plan is replaced.** "Load the sample" also replaces the margin, the
   pipes and your own curve for today, and after a reload they're gone. A building that was removed a
   second before the browser was killed came back. A saved plan that can't be read gives way to the
   sample, with a warning.
4. **Savings can be measured from the made-up curve.** Add `Hall` (100 kW, 400 kW, 10 m³/h) to the
   sample, remove the other seven one by one, and press "Drop to lowest". It reads "405.2 MWh less
   than today, or 46.3%", though today's curve was never entered.
5. **The lowest curve can lose more than a warmer one.** With `Hall,100,400,10` and `Baths,100,70,50`,
   it loses 949.1 MWh, and 936.9 after "All +1°".
6. **Save CSV doesn't catch up with another tab,** as the other three downloads do. With a missed save
   planted in storage, it wrote the old seven buildings in place of the saved two, and said nothing.
   A tab that was really frozen caught up when it woke.

### What was tried

All of it was on the built site, in Chromium.

- **The rules,** against a separate model, on 90 random districts with three curves each. They had
  twins, sizes at the limits, and margins of 0, 3 and 10. The verdict, both exports, the lowest curve,
  the upgrades' order, the work list's order and sizes, its file and "Do the work" all agreed. Losses
  were within 0.1%.
- **Files.** Some 70 odd ones by hand, such as cut short, one inside another, other encodings and line
  breaks in names, and 1,200 damaged at random. None caused a panic. Figures were also typed into the
  form, in English and German.
- **The page.** Quick taps, double clicks, a drag that's abandoned or leaves the chart, exporting with
  a supply half typed, a table that shrinks under its page, two tabs, full storage and damaged saves.
  With 36 points, no labels overlapped at seven widths from 360 to 1400 px.
- **Size.** The slowest step took 1 s with 200 buildings, 7 s with 2,000 and 29 s with 10,000.
