// A keeper's first screen, with a card for each of their clocks.
import ../../src/board { Summary }
import ./badges { VerdictBadge, WindingDue }
import ./dial { Dial }
import ./explanation
import ./words

pub view KeepersClocks(clocks: List<Summary>) {
  <h1>
    if clocks.size == 1 { "Your clock" } else { "Your clocks" }
  </h1>
  if clocks.is_empty() {
    <p class="empty">
      "You have no clock to keep just now. It will be here when the restorer gives you one."
    </p>
  }
  <div class="cards">
    for clock in clocks { <ClockCard clock={clock}/> }
  </div>
}

view ClockCard(clock: Summary) {
  Summary { id, details, condition, winding, .. } = clock

  <article class="card stack" aria-label={details.title()}>
    <header>
      <Dial condition={condition}/>
      <hgroup>
        <h2>{details.town}</h2>
        <p>{details.building}</p>
      </hgroup>
    </header>
    <p><VerdictBadge verdict={condition.verdict}/> " {explanation.reason(condition, details)}"</p>
    if explanation.remedy(clock) is some(remedy) { <p><strong class="advice">{remedy}</strong></p> }
    <dl>
      <div>
        <dt>"True rate"</dt>
        <dd>{words.daily(condition.rate)}</dd>
        if words.rate_period(condition) is some(period) { <dd class="period">{period}</dd> }
      </div>
      <div><dt>"Winding"</dt><dd><WindingDue winding={winding}/></dd></div>
    </dl>
    <footer>
      <a class="button primary" href="/clocks/{id}/check-in">"Check in"</a>
      <a class="button" href="/clocks/{id}">"Charts and log"</a>
    </footer>
  </article>
}
