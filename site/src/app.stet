// A page for finding how cool a district heating network can run.
import widgets/toasts
import widgets/tooltips
import ./rules/acceptance
import ./state
import ./views/commands { CurveButtons, HistoryButtons }
import ./views/chart { Chart }
import ./views/buildings { Buildings }
import ./views/exports { ExportButtons }
import ./views/losses { Losses }
import ./views/method { Method }
import ./views/ranking { Ranking }
import ./views/settings { Settings }
import ./views/sheet_buttons
import ./views/street { Street }
import ./views/verdict { Verdict }
import ./views/work_list { WorkList }

// No handler can save a curve for the plant, other than the file of the curve that's shown, once
// that has passed the check against every building in the plan, with its margin.
claim before exports.download_curve(text) {
  any acceptance.export_file(heated, followed, margin) returned some(file) {
    file == text
      and heated == state.buildings
      and followed == state.shown_curve
      and margin == state.margin
  }
}

// The same goes for its eight points.
claim before exports.download_eight_points(text) {
  any acceptance.eight_point_file(heated, followed, margin) returned some(file) {
    file == text
      and heated == state.buildings
      and followed == state.shown_curve
      and margin == state.margin
  }
}

claim never uses Files.download except [
  exports.download_curve,
  exports.download_eight_points,
  sheet_buttons.download_buildings,
  work_list.download_work,
]

view Page() {
  <div class="page" on.keydown={commands.press_key(event)}>
    <header class="masthead">
      <hgroup>
        <h1>"Heating Curve for Cold Days"</h1>
        <p>
          "Cooler water loses less heat on its way. Drag the curve down until someone gets cold."
        </p>
      </hgroup>
      <div class="row"><HistoryButtons/><ExportButtons/></div>
    </header>
    if state.is_save_unreadable {
      <p class="alert warning" role="alert">
        "The plan that was saved here couldn’t be read, so this is the sample."
      </p>
    }
    <main>
      <div class="stage">
        <section class="panel curve-panel" aria-label="The curve">
          <header><Verdict/><CurveButtons/></header>
          <Chart/>
        </section>
        <Street/>
      </div>
      // It comes and goes with the curve, so it's under the chart and the street, which mustn't
      // move.
      <WorkList/>
      <div class="side"><Losses/><Ranking/></div>
      <Buildings/>
      <section class="panel foot"><Settings/><Method/></section>
    </main>
    <toasts.ToastList/>
    <tooltips.Tooltips/>
  </div>
}
