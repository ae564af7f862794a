// The axes that the charts share. Positions are percentages, so a chart fills any width while its
// labels keep their size.
import ../../share/czech_time
import ../../share/history { ShownRun }

pub data Axes { start: Moment, end: Moment, low: Int, high: Int, step: Int }

// Makes room for the runs, for each of `values` and for zero, with round numbers at both ends.
pub fn Axes.fitting(runs: [ShownRun], values: [Int]) -> Axes {
  moments = runs.flat_map(run => run.spans.map(span => span.to) + [run.began])
  (least, most) = (min(values.min() else 0, 0), max(values.max() else 0, 0))
  step = round_step(most - least)
  (start, low) = (moments.min() else Moment.epoch(), least.floor_div(step) * step)
  Axes {
    start,
    end: max(moments.max() else start, start + 1h),
    low,
    high: max(most.ceil_div(step) * step, low + step),
    step,
  }
}

// Returns the least of 1, 2, 5, 10, 20 and so on that covers `range` in six steps.
fn round_step(range: Int) -> Int {
  var power = 1
  loop {
    for step in [power, 2 * power, 5 * power] {
      if step * 6 >= range { return step }
    }

    power *= 10
  }
}

expect [0, 6, 7, 30, 31, 700].map(round_step) == [1, 1, 2, 5, 10, 200]

pub fn Axes.x(self, at: Moment) -> F64 {
  percent((at - @start).float_seconds() / (@end - @start).float_seconds())
}

pub fn Axes.y(self, value: F64) -> F64 { percent((F64(@high) - value) / F64(@high - @low)) }

fn percent(fraction: F64) -> F64 { (fraction * 10_000.0).round() / 100.0 }

// Up to five moments to label, a whole number of days apart.
fn Axes.dates(self) -> List<Moment> {
  days = (@end - @start) / 24h
  gap = max(days.ceil_div(4), 1)
  List.filled_by(days / gap + 1, i => @start + 24h * (gap * i))
}

fn Axes.date_label(self, at: Moment) -> Text {
  if @end - @start > 24h * 300 {
    czech_time.month_and_year(at)
  } else {
    czech_time.day_and_month(at)
  }
}

test "a chart that spans years names them" {
  start = Moment.from_seconds(1_800_000_000)
  axes = Axes { start, end: start + 24h * 732, low: 0, high: 1, step: 1 }
  expect axes.dates().map(at => axes.date_label(at))
    == ["Jan 2027", "Jul 2027", "Jan 2028", "Jul 2028", "Jan 2029"]
}

pub view Plot(axes: Axes, runs: List<ShownRun>, label: Str, children: view()) {
  <div class="plot">
    <svg role="img" aria-label={label}>
      for level in axes.low..=axes.high by axes.step {
        y = axes.y(F64(level))
        <line class="level" class.zero={level == 0} x1="0" x2="100%" y1="{y}%" y2="{y}%"/>
        <text class="amount" x="-8" y="{y}%">
          if level > 0 { "+{level}" } else if level < 0 { "−{-level}" } else { "0" }
        </text>
      }
      for at in axes.dates() key at {
        <text class="date" x="{axes.x(at)}%" y="100%" dy="20">{axes.date_label(at)}</text>
      }
      children()
      for i, run in runs key i {
        if run.cause is :stoppage {
          x = axes.x(run.began)
          <line class="stoppage" x1="{x}%" x2="{x}%" y1="0" y2="100%"/>
          <text class="stopped" x="{x}%" y="-7">"Stopped"</text>
        }
      }
    </svg>
  </div>
}
