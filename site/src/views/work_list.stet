// What it would take to keep every building warm under the operator's curve.
import browser
import fields
import icons { Icon }
import extra/data_table { column }
import ../rules/picking { Added }
import ../rules/sheet
import ../rules/ways { Offer, Way }
import ../rules/work { Job }
import ../state
import ./colors { tint }
import ./pager { Pager }
import ./words

// The table only pages through these, and each cell is drawn from the job that its row names.
data Row { id: Int, name: Text }

Row is fields.Fields

const columns: List<data_table.Column> = [
  column("name", "Building", sortable: false, cell_class: "wrap"),
  column("short", "Short by", numeric: true, has_data: false),
] + Way.all.map(way => column(way.name, way.label, cell_class: "wrap", has_data: false))

live after_work = picking.done(state.buildings, state.jobs, state.picks)

pub view WorkList() {
  if not state.jobs.is_empty() {
    <section id="work" class="panel work" aria-labelledby="work-title">
      <header>
        <h2 id="work-title">"Work for this curve"</h2>
        <div class="row">
          <button class="ghost" on.click={download_work()}>
            <Icon name={icons.download}/>"Save work list"
          </button>
          <button disabled={@after_work is none} on.click={do_the_work()}>
            <Icon name={icons.wrench}/>"Do the work"
          </button>
        </div>
      </header>
      <Summary/>
      <Jobs/>
    </section>
  }
}

fn download_work() {
  if state.catch_up_with_notice() == :was_behind { return }
  Files.download(File([sheet.write_work(state.jobs, state.picks)], "work-list.csv"))
}

fn do_the_work() {
  buildings = @after_work else return
  state.change_with_notice(
    "Did the work on {state.jobs.size.with_noun("building", "buildings")}.",
    it => it.buildings = buildings,
  )
}

view Summary() {
  live beyond_help = state.jobs.count(job => job.is_beyond_help())
  live lost = @after_work.map(it => state.losses(it, state.settled_curve))

  <div class="summary">
    <p>
      "{state.jobs.size.with_noun("building is", "buildings are")} cold. The picked work adds {additions(picking.added(state.jobs, state.picks))}."
    </p>
    if @lost is some(lost) {
      <p>
        "After it, your curve would lose " <strong>{words.energy(lost)}</strong> "."
        if state.today_losses is some(today) { " {words.against_today(lost, today)}" }
      </p>
    } else {
      <p class="hopeless">
        "{@beyond_help.with_noun("building is", "buildings are")} beyond help, so no work can get this curve accepted."
      </p>
    }
  </div>
}

fn additions(added: Added) -> Text {
  radiators = if added.radiators == 0 { "no" } else { "{words.plain(added.radiators)} kW of" }
  flow = if added.flow == 0 { "no" } else { "{words.plain(added.flow)} m³/h of" }
  "{radiators} radiators and {flow} flow"
}

view Jobs() {
  live rows = state.jobs.map(job => Row { id: job.id, name: job.building.name })
  live table = data_table.table(@rows, row => "{row.id}", columns)

  <data_table.Table table={@table} label="Work for this curve">
    view cell(row, field) {
      if state.jobs.first_where(it => it.id == row.id) is some(job) {
        <Cell job={job} field={field}/>
      }
    }
  </data_table.Table>
  <Pager table={@table}/>
}

view Cell(job: Job, field: Str) {
  if Way.from_name(field) is some(way) {
    <Choice job={job} way={way}/>
  } else if field == "short" {
    {job.degrees_short.with_noun("degree", "degrees")}
  } else {
    <div class="building" data-tint={tint(job.id)}>
      <strong>{job.building.name}</strong>
      <small>
        "Has {words.plain(job.building.radiators)} kW, {words.plain(job.building.max_flow)} m³/h"
      </small>
      if job.is_beyond_help() {
        <small class="hopeless">"Beyond help at {words.all_spans(job.hopeless)}"</small>
      }
    </div>
  }
}

view Choice(job: Job, way: Way) {
  live offer = job.offers.first_where(it => it.way == way)
  live is_chosen = picking.chosen(job, state.picks)?.way == way

  <label class="choice" class.chosen={@is_chosen} class.useless={@offer is none}>
    // Pressing the way that's already on changes nothing here, but it still makes that a pick.
    <input
      type="radio"
      name="way{job.id}"
      aria-label="{way.label} for {job.building.name}"
      aria-describedby="size{job.id}-{way.name}"
      checked={@is_chosen}
      disabled={@offer is none}
      on.click={state.pick(job.id, way)}
      on.keydown.space={state.pick(job.id, way)}
    />
    <span id="size{job.id}-{way.name}">{@offer.map(it => sizes(it)) else "Can’t do it"}</span>
  </label>
}

fn sizes(offer: Offer) -> Text {
  radiators = "{words.plain(offer.after.radiators)} kW"
  flow = "{words.plain(offer.after.max_flow)} m³/h"
  match offer.way {
    :radiators => radiators
    :flow => flow
    :both => "{offer.steps}%: {radiators}, {flow}"
  }
}
