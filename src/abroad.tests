// All dates and times are Czech, wherever the reader is.
import test_tabs { BrowserTab, css, open_blank_tab }
import server/scenarios { wait }
import ./account { sign_in_by_form }
import ./main { play }
import ./readings
import ./scenes { Cast, cast, enter, found, local }

with scenarios, test_tabs

fn restorer_in(zone: Str, address: Str) -> BrowserTab {
  tab = open_blank_tab(browser: "{zone} {address}")
  tab.set_time_zone(zone)
  tab.visit(address)
  sign_in_by_form(tab, "restorer", "a-password")
  tab
}

// Returns the rows of the screen's searchable table that match.
fn search(tab: BrowserTab, words: Str) -> List<Text> {
  tab.type(css("input[type=search]"), words)
  wait(1s)
  tab.texts(css(".log tbody tr, .all-clocks tbody tr"))
}

test "a reader in New York is given a check's Czech time, and finds it in the log by that" {
  play(() => {
    Cast { josef, telc, .. } = cast()
    enter(josef, telc, "2027-02-28T01:00", found(5))
    tab = restorer_in("America/New_York", "/clocks/{telc}")
    expect search(tab, "28 Feb 01:00").size == 1
    expect tab.attribute(css("time"), "title") == "28 Feb 2027, 01:00"
  })
}

// What the screen says, when it's pointed at, and when it's searched for each of three days.
fn all_that_is_told(tab: BrowserTab) -> List<Text> {
  var told: List<Text> = [tab.screen(), tab.attribute(css("time"), "title") else "no title"]
  for day in 13..=15 { told.append(search(tab, "{day} Feb")) }
  told
}

test "the board and a clock's screen say the same in any zone as they do in Prague" {
  set_time_limit(120s)
  play(() => {
    Cast { josef, telc, .. } = cast()
    when = local(each("2027-02-14T00:05", "2027-02-14T23:55"))
    josef.send(Server.readings.check_in(telc, found(5), when))
    for address in ["/", "/clocks/{telc}"] {
      at_home = all_that_is_told(restorer_in("Europe/Prague", address))
      for zone in ["America/Los_Angeles", "Pacific/Auckland"] {
        expect all_that_is_told(restorer_in(zone, address)) == at_home
      }
    }
  })
}
