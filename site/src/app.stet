// A page for finding how cool a district heating network can run.
import widgets/toasts
import ./views/commands { CurveButtons, ExportButton, HistoryButtons }
import ./views/chart { Chart }
import ./views/buildings { Buildings }
import ./views/losses { Losses }
import ./views/ranking { Ranking }
import ./views/street { Street }
import ./views/verdict { Verdict }

view Page() {
  <div class="page" on.keydown={commands.press(event)}>
    <header class="masthead">
      <hgroup>
        <h1>"Heating Curve for Cold Days"</h1>
        <p>
          "Cooler water loses less heat on its way. Drag the curve down until someone gets cold."
        </p>
      </hgroup>
      <div class="row"><HistoryButtons/><ExportButton/></div>
    </header>
    <main>
      <div class="stage">
        <section class="panel curve-panel" aria-label="The curve">
          <header><Verdict/><CurveButtons/></header>
          <Chart/>
        </section>
        <Street/>
      </div>
      <div class="side"><Losses/><Ranking/></div>
      <Buildings/>
    </main>
    <toasts.ToastList/>
  </div>
}
