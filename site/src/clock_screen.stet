// All about one clock.
import ../../src/account
import ../../src/adjustments
import ../../src/board { Summary }
import ../../src/charts
import ../../src/months
import ../../src/readings
import ./adjustments_table { AdjustmentsTable }
import ./badges { VerdictBadge, WindingDue }
import ./dial { Dial }
import ./drift_charts { DriftCharts }
import ./explanation
import ./layout { Shell }
import ./log_table { LogTable }
import ./months_table { MonthsTable }
import ./runs_table { RunsTable }
import ./time_ago { TimeAgo }
import ./words

view ClockScreen(id: Text) at "/clocks/{id}" in Shell {
  live clock = await Server.board.one(id)
  live runs = await Server.charts.runs_of(id)
  live monthly = await Server.months.newest_first(id)
  live adjusted = await Server.adjustments.newest_first(id)
  live log = await Server.readings.log(id)
  live is_restorer = await Server.account.is_restorer()

  <title>{@clock.details.title()}</title>
  <main class="flow">
    <header>
      <Nameplate clock={@clock}/>
      <div class="row">
        if @is_restorer { <a class="button" href="/clocks/{id}/edit">"Edit"</a> }
        if not @clock.is_retired {
          <a class="button primary" href="/clocks/{id}/check-in">"Check in"</a>
        }
      </div>
    </header>
    <Figures clock={@clock}/>
    <Verdict clock={@clock}/>
    <DriftCharts
      all_runs={@runs}
      condition={@clock.condition}
      tolerance={@clock.details.tolerance}
    />
    <MonthsTable months={@monthly}/>
    <section>
      <h2>"Adjustments"</h2>
      <p class="worth">{explanation.worth(@clock.worth)}</p>
      <AdjustmentsTable adjustments={@adjusted}/>
    </section>
    <RunsTable runs={@runs}/>
    if not @clock.details.instructions.is_blank() {
      <section>
        <h2>"Instructions"</h2>
        <p class="written">{@clock.details.instructions}</p>
      </section>
    }
    <section><LogTable clock_id={id} rows={@log} may_strike={@is_restorer}/></section>
  </main>
}

view Nameplate(clock: Summary) {
  <div class="nameplate">
    <Dial condition={clock.condition}/>
    <hgroup>
      <h1>{clock.details.town}</h1>
      <p>
        {clock.details.building}
        if clock.keeper is some(keeper) { ", kept by {keeper}" } else { ", with no keeper" }
      </p>
    </hgroup>
  </div>
}

view Verdict(clock: Summary) {
  <p class="verdict">
    if clock.is_retired {
      <span class="badge">"Retired"</span>
      " It takes no more readings."
    } else {
      <VerdictBadge verdict={clock.condition.verdict}/>
      " {explanation.reason(clock.condition, clock.details)}"
      if explanation.remedy(clock) is some(remedy) { " " <strong class="advice">{remedy}</strong> }
    }
  </p>
}

view Figures(clock: Summary) {
  live condition = clock.condition

  <dl class="stats">
    <div>
      <dt>"True rate"</dt>
      <dd>{words.daily(@condition.rate)}</dd>
      if words.rate_period(@condition) is some(period) { <dd>{period}</dd> }
    </div>
    <div>
      <dt>"Dial last left"</dt>
      <dd>{words.dial(@condition.dial)}</dd>
      if @condition.last_checked is some(at) {
        <dd>"Checked " <TimeAgo at={at}/></dd>
      }
    </div>
    <div>
      <dt>"Hands reset"</dt>
      <dd>{@condition.resets.with_noun("time", "times")}</dd>
      <dd>{words.resets_period(@condition)}</dd>
    </div>
    if not clock.is_retired {
      <div>
        <dt>"Winding"</dt>
        <dd><WindingDue winding={clock.winding}/></dd>
        <dd>{words.last_wound(clock.winding)}</dd>
      </div>
    }
  </dl>
}
