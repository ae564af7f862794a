// The first screen. The restorer sees which clocks need attention, and a keeper sees their own.
import icons { Icon }
import locale
import ../../share/czech_time
import ../../src/account
import ../../src/board { Summary }
import ./badges { WindingDue }
import ./board_table { BoardTable }
import ./dial { Dial }
import ./explanation
import ./keepers_clocks { KeepersClocks }
import ./layout { Shell }
import ./words

view BoardScreen() at "/" in Shell {
  live clocks = await Server.board.list()
  live is_restorer = await Server.account.is_restorer()
  live in_service = by_name(@clocks.filter(clock => not clock.is_retired))
  live retired = by_name(@clocks.filter(clock => clock.is_retired))

  <main class="flow">
    if @is_restorer { <Board clocks={@in_service}/> } else { <KeepersClocks clocks={@in_service}/> }
    if not @retired.is_empty() {
      <section class="retired">
        <h2>"Retired"</h2>
        <ul class="list">
          for clock in @retired { <li><ClockLink clock={clock}/></li> }
        </ul>
      </section>
    }
  </main>
}

fn by_name(take clocks: List<Summary>) -> List<Summary> {
  locale.sort_by(edit clocks, clock => clock.details.title())
  clocks
}

view Board(clocks: List<Summary>) {
  live good = clocks.count(clock => clock.condition.verdict is :keeping_time)

  <header>
    <hgroup>
      <h1>"The board"</h1>
      if not clocks.is_empty() {
        <p>"{@good} of {clocks.size.with_noun("clock", "clocks")} keeping time"</p>
      }
    </hgroup>
    <a class="button primary" href="/add-clock"><Icon name={icons.plus}/>"Add a clock"</a>
  </header>
  if clocks.is_empty() {
    <p class="empty">
      "There are no clocks in service. Invite their keepers under People, and add each clock here."
    </p>
  } else {
    <div class="columns">
      <Disguised clocks={clocks.filter(clock => clock.condition.verdict is :only_looks_right)}/>
      <section>
        <Overdue clocks={clocks.filter(clock => clock.winding.is_overdue())}/>
        <Stopped clocks={clocks.filter(clock => clock.condition.verdict is :stopped)}/>
      </section>
    </div>
    <ToRegulate clocks={clocks.filter(needs_regulating)}/>
    <section>
      <h2>"All clocks"</h2>
      <p class="muted period">
        "Rates and resets go back as far as it takes to measure 28 days, but never past a stoppage or an adjustment."
      </p>
      <BoardTable clocks={clocks}/>
    </section>
  }
}

// Only a rate that isn't firm gets the advice to check again.
fn needs_regulating(clock: Summary) -> Bool { clock.advice is some(it) and it is not :check_again }

// Clocks that are equally far out stay in the order of their names.
fn worst_first(clocks: [Summary]) -> List<Summary> {
  clocks.sorted_by(clock => -(clock.condition.rate?.units else 0).abs())
}

view Disguised(clocks: List<Summary>) {
  <section class="only-look-right">
    <h2>"Only look right because they're reset"</h2>
    if clocks.is_empty() {
      <p class="muted">"No clock's drift is being hidden by resets."</p>
    } else {
      <ul class="list">
        for clock in worst_first(clocks) {
          <li>
            <Dial condition={clock.condition}/>
            <div>
              <ClockLink clock={clock}/>
              <small>{explanation.reason(clock.condition, clock.details)}</small>
            </div>
            <strong class="disguised">{words.daily(clock.condition.rate)}</strong>
          </li>
        }
      </ul>
      <small class="muted">
        "Each dial is drawn at noon. Its red hand shows the drift that the resets have hidden."
      </small>
    }
  </section>
}

view ToRegulate(clocks: List<Summary>) {
  <section class="to-regulate">
    <h2>"To regulate"</h2>
    if clocks.is_empty() {
      <p class="muted">"No clock is known to need regulating."</p>
    } else {
      <ul class="list">
        for clock in worst_first(clocks) {
          <KeptClock clock={clock}>
            <span class="advice">{explanation.remedy(clock) else ""}</span>
            <strong>{words.daily(clock.condition.rate)}</strong>
          </KeptClock>
        }
      </ul>
    }
  </section>
}

view Overdue(clocks: List<Summary>) {
  <h2>"Overdue for winding"</h2>
  if clocks.is_empty() {
    <p class="muted">"No clock is overdue."</p>
  } else {
    <ul class="list overdue">
      for clock in clocks.sorted_by(it => it.winding.days_left) {
        <KeptClock clock={clock}><WindingDue winding={clock.winding}/></KeptClock>
      }
    </ul>
  }
}

view Stopped(clocks: List<Summary>) {
  if clocks.is_empty() { return }
  <h2>"Stopped"</h2>
  <ul class="list stopped">
    for clock in clocks {
      <KeptClock clock={clock}>
        if clock.condition.last_checked is some(at) {
          <span class="danger">"Seen {czech_time.day_and_month(at)}"</span>
        }
      </KeptClock>
    }
  </ul>
}

view KeptClock(clock: Summary, children: view()) {
  <li>
    <div><ClockLink clock={clock}/><small>{clock.keeper else "No keeper"}</small></div>
    children()
  </li>
}

view ClockLink(clock: Summary) {
  <a class="name" href="/clocks/{clock.id}">{clock.details.title()}</a>
}
