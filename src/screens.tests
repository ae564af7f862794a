// Reads back what a clock's screen says. Each of these gives one thing, so a scene names all that
// it checks. A reader that only one file needs, such as for the table of adjustments, stays there.
import test_tabs { BrowserTab, css }

pub fn rate(tab: BrowserTab) -> Text { only(tab, ".stats > :nth-child(1) dt + dd") }
pub fn rate_period(tab: BrowserTab) -> Text { only(tab, ".stats > :nth-child(1) dd + dd") }
pub fn dial(tab: BrowserTab) -> Text { only(tab, ".stats > :nth-child(2) dt + dd") }
pub fn resets(tab: BrowserTab) -> Text { only(tab, ".stats > :nth-child(3) dt + dd") }
pub fn resets_period(tab: BrowserTab) -> Text { only(tab, ".stats > :nth-child(3) dd + dd") }
pub fn winding(tab: BrowserTab) -> Text { only(tab, ".stats > :nth-child(4) dt + dd") }
pub fn verdict(tab: BrowserTab) -> Text { only(tab, ".verdict .badge") }
pub fn month_lines(tab: BrowserTab) -> List<Text> { tab.texts(css(".months tbody tr")) }

// This is blank if there's none. It also reads a keeper's card and the check-in form.
pub fn advice(tab: BrowserTab) -> Text { tab.texts(css(".advice")).join(" | ") }

fn only(tab: BrowserTab, selector: Str) -> Text {
  shown = tab.texts(css(selector))
  expect shown.size == 1
  shown[0]
}
