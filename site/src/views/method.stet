// The help text: how to work the curve, and how the figures are worked out.

pub view Method() {
  <div>
    <h2>"Working the curve"</h2>
    <p>
      "Drag a point, or drag the line to add one. With a point selected, the arrow keys move it and Delete removes it. Press anywhere else on the chart to see the street on that day."
    </p>
    <p>
      "The curve is checked and exported at every whole degree from −20 to 15 °C. Between your points, the supply is rounded down to a whole degree before it’s checked."
    </p>
    <p>
      "“Export 8 points” gives just every fifth degree. The controller follows straight lines between those, so they have to keep every building warm too."
    </p>
  </div>
  <div>
    <h2>"How it’s worked out"</h2>
    <p>
      "A building’s demand falls in a straight line as it gets milder. Radiators give heat by the 4/3 power of how much warmer they are than the room, and each valve opens just as far as it has to."
    </p>
    <p>
      "The margin covers the water’s cooling on the way: every building gets water that many degrees cooler than the plant sends. The curve and the supplies that are needed are what the plant sends, and the supply pipe’s loss is counted at that."
    </p>
    <p>
      "The margin doesn’t cover hot tap water, heat exchangers, wind or pumping, so leave room for them."
    </p>
  </div>
}
