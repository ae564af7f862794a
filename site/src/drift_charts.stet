// What a clock has done since its pendulum was last adjusted.
import ../../share/condition { Condition }
import ../../share/czech_time
import ../../share/history { ShownRun, Span }
import ../../share/rate { Rate }
import ./bars_table { BarsTable }
import ./plot { Axes, Plot }
import ./words

pub view DriftCharts(all_runs: List<ShownRun>, condition: Condition, tolerance: Int) {
  live runs = history.since_last_adjustment(all_runs)

  first = @runs.first() else return

  <section>
    <h2>"Since the {first.cause.label.lower_ascii()} on {czech_time.full_date(first.began)}"</h2>
    if @runs.all(run => run.spans.is_empty()) {
      <p class="empty">"The charts begin once there are two time checks to compare."</p>
    } else {
      <div class="charts">
        <RateChart runs={@runs} condition={condition} tolerance={tolerance}/>
        <DialChart runs={@runs}/>
      </div>
      <BarsTable runs={@runs}/>
    }
  </section>
}

fn seconds(rate: Rate) -> F64 { F64(rate.units) / 10.0 }

view RateChart(runs: List<ShownRun>, condition: Condition, tolerance: Int) {
  live tenths = runs.flat_map(run => run.spans.map(span => span.rate.units))
  live extremes = [
    (@tenths.min() else 0).floor_div(10),
    (@tenths.max() else 0).ceil_div(10),
    -tolerance,
    tolerance,
  ]
  live axes = Axes.fitting(runs, @extremes)

  <figure class="rates">
    <h3>"Daily gain or loss, in seconds"</h3>
    <Plot axes={@axes} runs={runs} label="The daily gain or loss between each two checks">
      (top, bottom) = (@axes.y(F64(tolerance)), @axes.y(F64(-tolerance)))
      <rect class="allowed" width="100%" y="{top}%" height="{(bottom - top).to_fixed(2)}%"/>
      for i, run in runs key i {
        for span in run.spans { <Bar axes={@axes} span={span}/> }
        if (run.rate, run.spans.first(), run.spans.last())
            is (some(mean), some(first), some(last)) {
          <RateLine class="mean" axes={@axes} from={first.from} to={last.to} rate={mean}/>
        }
      }
      if (condition.rate, condition.measured_from) is (some(rate), some(start)) {
        for span in runs.last()?.spans else [] if span.from >= start {
          <RateLine class="true-rate" axes={@axes} from={span.from} to={span.to} rate={rate}/>
        }
      }
    </Plot>
    <figcaption>
      <span class="block gain">"Gain"</span>
      <span class="block loss">"Loss"</span>
      // With several runs, their table has each one's figure.
      <span class="mean">
        if runs is [only] { "Average, {words.daily(only.rate)}" } else { "Average" }
      </span>
      if condition.rate is not none {
        <span class="true-rate">"True rate, {words.daily(condition.rate)}"</span>
      }
      <span class="block allowed">"Allowed, ±{tolerance}"</span>
    </figcaption>
  </figure>
}

view RateLine(axes: Axes, from: Moment, to: Moment, rate: Rate, ...line) {
  y = axes.y(seconds(rate))

  <line x1="{axes.x(from)}%" x2="{axes.x(to)}%" y1="{y}%" y2="{y}%" .../>
}

view Bar(axes: Axes, span: Span) {
  (left, right) = (axes.x(span.from), axes.x(span.to))
  (tip, base) = (axes.y(seconds(span.rate)), axes.y(0.0))
  dates = "{czech_time.day_and_month(span.from)} to {czech_time.day_and_month(span.to)}"

  <rect
    class="bar {if span.gain < 0 { "loss" } else { "gain" }}"
    x="{left}%"
    y="{min(tip, base)}%"
    width="{(right - left).to_fixed(2)}%"
    height="{(tip - base).abs().to_fixed(2)}%"
    data-tip="{dates}: {words.daily(span.rate)}"
  />
}

fn ends(span: Span) -> List<Int> {
  [span.left, span.left + span.gain, span.unreset, span.unreset + span.gain]
}

view DialChart(runs: List<ShownRun>) {
  live spans = runs.flat_map(run => run.spans)
  live axes = Axes.fitting(runs, @spans.flat_map(ends))

  <figure class="offsets">
    <h3>"Seconds fast or slow"</h3>
    <Plot
      axes={@axes}
      runs={runs}
      label="What the dial showed, and what it would have with no resets"
    >
      for i, span in @spans key i {
        Span { from, to, left, unreset, gain, .. } = span
        <Segment class="unreset" axes={@axes} from={(from, unreset)} to={(to, unreset + gain)}/>
        <Segment class="shown" axes={@axes} from={(from, left)} to={(to, left + gain)}/>
        if @spans.get(i + 1) is some(next) and next.from == to and next.left != left + gain {
          <Segment class="reset" axes={@axes} from={(to, left + gain)} to={(to, next.left)}/>
        }
      }
    </Plot>
    <figcaption>
      <span class="shown">"What the dial showed"</span>
      <span class="unreset">"Had nobody reset it"</span>
      <small>"“Had nobody reset it” leaves out the hour of summer time."</small>
    </figcaption>
  </figure>
}

view Segment(axes: Axes, from: (Moment, Int), to: (Moment, Int), ...line) {
  <line
    x1="{axes.x(from.0)}%"
    y1="{axes.y(F64(from.1))}%"
    x2="{axes.x(to.0)}%"
    y2="{axes.y(F64(to.1))}%"
    ...
  />
}
