// The rules in NOTES.md for strikes and corrections, stated of the readings alone. None of this
// runs. It's what visits.stet is proved against, so it mustn't call the code there.
import ../share/czech_time
import ./access { Entry }
import ./visits { Hands, Place, Visit }

pub spec fn is_among(entries: [Entry], entry: Entry) -> Bool {
  any it in entries { identical(it, entry) }
}

// A reading that's struck out whole counts for nothing.
pub spec fn counts(entry: Entry) -> Bool { entry.strike?.scope != :everything }

// ## Which readings make one visit

// A correction is typed for the minute that the log shows for an earlier entry with struck figures.
pub spec fn could_correct(later: Entry, entry: Entry) -> Bool {
  entry.strike?.scope == :figures
    and entry.number < later.number
    and counts(later)
    and later.reading.made_at != later.reading.entered_at
    and czech_time.minute(later.reading.made_at) == czech_time.minute(entry.reading.made_at)
}

// Whether a correction that still stands was entered before the reading with this number.
pub spec fn is_settled_before(entries: [Entry], entry: Entry, number: Int) -> Bool {
  any it in entries {
    it.number < number and it.strike is none and could_correct(it, entry)
  }
}

pub spec fn corrects(entries: [Entry], later: Entry, entry: Entry) -> Bool {
  could_correct(later, entry) and not is_settled_before(entries, entry, later.number)
}

// There's one visit for each reading that counts and has no correction.
pub spec fn is_last_word(entries: [Entry], entry: Entry) -> Bool {
  counts(entry) and not any later in entries { could_correct(later, entry) }
}

// Whether `entry` is part of the visit that `latest` has the last word on.
pub spec fn speaks_for(entries: [Entry], latest: Entry, entry: Entry) -> Bool {
  entry.number == latest.number or corrects(entries, latest, entry)
}

// ## What that visit says

pub type Event = reset | stoppage | adjustment | winding

pub spec fn notes(entry: Entry, event: Event) -> Bool {
  report = entry.reading.report
  match event {
    :reset => report.hands_set_to is not none
    :stoppage => report.finding is :stopped
    :adjustment => report.is_adjusted
    :winding => report.is_wound
  }
}

pub spec fn is_noted(entries: [Entry], latest: Entry, event: Event) -> Bool {
  any entry in entries { speaks_for(entries, latest, entry) and notes(entry, event) }
}

// Its time and figures are those of `latest`, and its work is what any of its readings notes.
pub spec fn is_visit_of(entries: [Entry], latest: Entry, visit: Visit) -> Bool {
  said = latest.reading.report
  was_stopped = is_noted(entries, latest, :stoppage)
  found = if latest.strike is none and said.finding is :running(offset) {
    some(offset)
  } else {
    none
  }

  hands: Hands = if latest.strike is none and said.hands_set_to is some(offset) {
    :set_to(offset)
  } else if is_noted(entries, latest, :reset) {
    :set_to_unknown
  } else if was_stopped and found is some(offset) {
    :set_to(offset)
  } else {
    :untouched
  }

  visit == Visit {
    at: latest.reading.made_at,
    finding: if was_stopped {
      :stopped
    } else if found is some(offset) {
      :running(offset)
    } else {
      :not_checked
    },
    hands,
    is_adjusted: is_noted(entries, latest, :adjustment),
    move: if latest.strike is none { said.move } else { none },
    is_wound: is_noted(entries, latest, :winding),
    season: czech_time.season(latest.reading.made_at),
  }
}

// ## Where it goes in the order

pub spec fn place_of(entry: Entry) -> Place { (entry.reading.made_at, entry.number) }

pub spec fn is_original(entries: [Entry], entry: Entry) -> Bool {
  not any earlier in entries { corrects(entries, entry, earlier) }
}

// A correction has no place of its own, and takes those of the readings that it corrects.
pub spec fn gives_place(entries: [Entry], latest: Entry, entry: Entry) -> Bool {
  speaks_for(entries, latest, entry) and is_original(entries, entry)
}

// Whether `first` and `last` are the earliest and the latest of the visit's places.
pub spec fn is_extent_of(entries: [Entry], latest: Entry, first: Place, last: Place) -> Bool {
  (any it in entries { gives_place(entries, latest, it) and place_of(it) == first })
    and (any it in entries { gives_place(entries, latest, it) and place_of(it) == last })
    and every it in entries {
      if gives_place(entries, latest, it) { first <= place_of(it) <= last }
    }
}
