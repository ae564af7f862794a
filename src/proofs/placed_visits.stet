// The proof that `placed_visits` follows the rules in corrections.stet.
part of visits

// A reading's number is enough to say which it is.
spec fn are_identified(entries: [Entry]) -> Bool {
  every a in entries {
    every b in entries {
      if a.number == b.number { identical(a, b) }
    }
  }
}

proof fn reordering_keeps_entries(entries: [Entry], reordered: [Entry]) {
  require are_numbered_apart(entries) and is_permutation(reordered, entries)
  claim are_identified(entries) and are_numbered_apart(reordered)
  claim every it in reordered { is_among(entries, it) }
  claim every it in entries { is_among(reordered, it) }
}

// ## What the loop keeps true

// The loop has dealt with the readings whose numbers are below `next`. Their visits lie in piles:
// one of those that stand, which has no label, and one for each minute that awaits a correction.
spec data Piles {
  next: Int,
  standing: List<PlacedVisit>,
  uncorrected: Map<LocalTime, List<PlacedVisit>>,
}

spec fn is_next(entries: [Entry], next: Int, entry: Entry) -> Bool {
  is_among(entries, entry)
    and every it in entries { (it.number < next) == (it.number < entry.number) }
}

spec fn is_last_word_before(entries: [Entry], next: Int, entry: Entry) -> Bool {
  entry.number < next
    and counts(entry)
    and not any later in entries { later.number < next and could_correct(later, entry) }
}

spec fn minute_of(entry: Entry) -> LocalTime { czech_time.minute(entry.reading.made_at) }

spec fn pile_of(entry: Entry) -> LocalTime? {
  if entry.strike is none { none } else { minute_of(entry) }
}

spec fn waiting(
  uncorrected: Map<LocalTime, List<PlacedVisit>>,
  minute: LocalTime,
) -> [PlacedVisit] {
  uncorrected.get(minute) else []
}

// Whether a pile has each visit so far that belongs under its label, rightly, and no more.
spec fn is_pile(entries: [Entry], next: Int, label: LocalTime?, pile: [PlacedVisit]) -> Bool {
  (every it in pile {
    is_true_visit(entries, it)
      and is_last_word_before(entries, next, it.latest)
      and pile_of(it.latest) == label
  })
    and (every entry in entries {
      if is_last_word_before(entries, next, entry) and pile_of(entry) == label {
        any it in pile { it.latest.number == entry.number }
      }
    })
    and are_apart(pile)
}

spec fn are_piled(
  entries: [Entry],
  next: Int,
  standing: [PlacedVisit],
  uncorrected: Map<LocalTime, List<PlacedVisit>>,
) -> Bool {
  is_pile(entries, next, none, standing)
    and every minute: LocalTime { is_pile(entries, next, minute, waiting(uncorrected, minute)) }
}

// ## A reading that's struck out whole

proof fn skipping_keeps_piles(entries: [Entry], before: Piles, entry: Entry) {
  require are_identified(entries) and is_next(entries, before.next, entry)
  require are_piled(entries, before.next, before.standing, before.uncorrected)
  claim if not counts(entry) {
    are_piled(entries, entry.number + 1, before.standing, before.uncorrected)
  }
}

// ## Joining a reading to those that it corrects

spec fn are_corrected_by(entries: [Entry], correction: Entry, struck: [PlacedVisit]) -> Bool {
  (every it in struck { is_true_visit(entries, it) and it.latest.strike is not none })
    and every entry in entries {
      corrects(entries, correction, entry)
        == any it in struck { speaks_for(entries, it.latest, entry) }
    }
}

proof fn takes_what_it_corrects(
  entries: [Entry],
  next: Int,
  correction: Entry,
  struck: [PlacedVisit],
) {
  require are_identified(entries) and is_next(entries, next, correction) and counts(correction)
  require if correction.reading.is_typed() {
    is_pile(entries, next, minute_of(correction), struck)
  } else {
    struck.is_empty()
  }

  claim are_corrected_by(entries, correction, struck)

  prove every entry in entries {
    if corrects(entries, correction, entry) {
      any it in struck { speaks_for(entries, it.latest, entry) }
    }
  } by {
    has_last_word(entries, next, entry)
  }
}

// Every reading that counts is part of some visit.
proof fn has_last_word(entries: [Entry], next: Int, entry: Entry) {
  require are_identified(entries)
    and is_among(entries, entry)
    and counts(entry)
    and entry.number < next
  claim any latest in entries {
    is_last_word_before(entries, next, latest) and speaks_for(entries, latest, entry)
  }

  prove every later in entries {
    if later.number < next and could_correct(later, entry) {
      any latest in entries {
        is_last_word_before(entries, next, latest) and speaks_for(entries, latest, entry)
      }
    }
  } by {
    follows_corrections(entries, next, entry, later)
  }
}

// This goes forward through corrections that were struck in their turn. Once it's at one that
// stands, it only goes back, to the first that does.
proof fn follows_corrections(entries: [Entry], next: Int, entry: Entry, later: Entry) {
  require are_identified(entries)
    and is_among(entries, later)
    and later.number < next
    and could_correct(later, entry)
  decreases if later.strike is none {
    later.number - entry.number
  } else {
    2 * next - entry.number - later.number
  }

  claim any latest in entries {
    is_last_word_before(entries, next, latest) and speaks_for(entries, latest, entry)
  }

  if entries.first_where(
    it => it.number < later.number and it.strike is none and could_correct(it, entry)
  ) is some(sooner) {
    follows_corrections(entries, next, entry, sooner)
  } else if entries.first_where(it => it.number < next and could_correct(it, later))
      is some(again) {
    follows_corrections(entries, next, entry, again)
  } else {
    // With none that stands before it and none after it, this is the one.
    prove is_last_word_before(entries, next, later) and speaks_for(entries, later, entry)
  }
}

proof fn joins_work(
  entries: [Entry],
  struck: [PlacedVisit],
  entry: Entry,
  visit: Visit,
  newest: PlacedVisit,
) {
  require are_identified(entries)
    and is_among(entries, entry)
    and are_corrected_by(entries, entry, struck)
  require what_stands(entry) == visit and identical(joined(struck, entry, visit), newest)
  claim is_visit_of(entries, entry, newest.visit)

  prove every event: Event {
    is_noted(entries, entry, event)
      == (notes(entry, event) or any it in struck { is_noted(entries, it.latest, event) })
  }

  prove every it in struck {
    (it.visit.finding is :stopped) == is_noted(entries, it.latest, :stoppage)
      and (it.visit.hands is not :untouched) == is_noted(entries, it.latest, :reset)
      and it.visit.is_adjusted == is_noted(entries, it.latest, :adjustment)
      and it.visit.is_wound == is_noted(entries, it.latest, :winding)
  }

  visits = struck.map(it => it.visit)
  prove is_noted(entries, entry, :stoppage)
    == (notes(entry, :stoppage) or visits.any(it => it.finding is :stopped))
  prove is_noted(entries, entry, :reset)
    == (notes(entry, :reset) or visits.any(it => it.hands is not :untouched))
  prove is_noted(entries, entry, :adjustment)
    == (notes(entry, :adjustment) or visits.any(it => it.is_adjusted))
  prove is_noted(entries, entry, :winding)
    == (notes(entry, :winding) or visits.any(it => it.is_wound))
  prove newest.visit.is_wound == is_noted(entries, entry, :winding)
  prove newest.visit.is_adjusted == is_noted(entries, entry, :adjustment)
  prove (newest.visit.finding is :stopped) == is_noted(entries, entry, :stoppage)
}

proof fn joins_places(
  entries: [Entry],
  struck: [PlacedVisit],
  entry: Entry,
  visit: Visit,
  newest: PlacedVisit,
) {
  require are_identified(entries)
    and is_among(entries, entry)
    and are_corrected_by(entries, entry, struck)
  require visit.at == entry.reading.made_at and identical(joined(struck, entry, visit), newest)
  claim is_extent_of(entries, entry, newest.first, newest.last)

  if struck.is_empty() {
    prove gives_place(entries, entry, entry)
  } else {
    prove corrects(entries, entry, struck[0].latest)
    prove every original in entries {
      gives_place(entries, entry, original)
        == any it in struck { gives_place(entries, it.latest, original) }
    }

    prove any it in struck { it.first == newest.first }
    prove any it in struck { it.last == newest.last }
    prove every it in struck { newest.first <= it.first and it.last <= newest.last }
  }
}

// ## Putting the visit on its pile

spec fn updated(pile: [PlacedVisit], label: LocalTime?, newest: PlacedVisit) -> [PlacedVisit] {
  is_taken = newest.latest.reading.is_typed() and label == minute_of(newest.latest)
  (if is_taken { [] } else { pile }) + (if label == pile_of(newest.latest) { [newest] } else { [] })
}

proof fn adding_keeps_piles(
  entries: [Entry],
  before: Piles,
  newest: PlacedVisit,
  standing: [PlacedVisit],
  uncorrected: Map<LocalTime, List<PlacedVisit>>,
) {
  require are_identified(entries) and is_next(entries, before.next, newest.latest)
  require are_piled(entries, before.next, before.standing, before.uncorrected)
  require counts(newest.latest) and is_true_visit(entries, newest)
  require identical(standing, updated(before.standing, none, newest))
  require every minute: LocalTime {
    identical(
      waiting(uncorrected, minute),
      updated(waiting(before.uncorrected, minute), minute, newest),
    )
  }

  claim are_piled(entries, newest.latest.number + 1, standing, uncorrected)

  pile_is_updated(entries, before.next, newest, none, before.standing, standing)
  prove every minute: LocalTime {
    is_pile(entries, newest.latest.number + 1, minute, waiting(uncorrected, minute))
  } by {
    pile_is_updated(
      entries,
      before.next,
      newest,
      minute,
      waiting(before.uncorrected, minute),
      waiting(uncorrected, minute),
    )
  }
}

proof fn pile_is_updated(
  entries: [Entry],
  next: Int,
  newest: PlacedVisit,
  label: LocalTime?,
  before: [PlacedVisit],
  after: [PlacedVisit],
) {
  require are_identified(entries)
    and is_next(entries, next, newest.latest)
    and is_pile(entries, next, label, before)
  require counts(newest.latest) and is_true_visit(entries, newest)
  require identical(after, updated(before, label, newest))
  claim is_pile(entries, newest.latest.number + 1, label, after)
}

// ## Gathering the piles

proof fn piles_are_complete(
  entries: [Entry],
  next: Int,
  standing: [PlacedVisit],
  uncorrected: Map<LocalTime, List<PlacedVisit>>,
) {
  require are_identified(entries) and every it in entries { it.number < next }
  require is_pile(entries, next, none, standing)
  require every minute: LocalTime { is_pile(entries, next, minute, waiting(uncorrected, minute)) }
  claim are_visits_of(entries, standing + uncorrected.values().flat_map(it => it))

  piles = uncorrected.values()
  minutes = uncorrected.keys()

  // Each pile is for a different minute, so no visit is in two of them.
  prove every i in 0..piles.size { identical(piles[i], waiting(uncorrected, minutes[i])) }
  prove every i in 0..piles.size { is_pile(entries, next, minutes[i], piles[i]) }
  piles_stay_apart(entries, next, minutes, piles)

  // A visit is in its minute's pile if its last word is struck, and otherwise it stands.
  all = standing + piles.flat_map(it => it)
  prove every entry in entries {
    if is_last_word(entries, entry) {
      any it in all { it.latest.number == entry.number }
    }
  } by {
    prove is_last_word_before(entries, next, entry)
    prove is_pile(entries, next, minute_of(entry), waiting(uncorrected, minute_of(entry)))
    prove if entry.strike is not none {
      any it in waiting(uncorrected, minute_of(entry)) { it.latest.number == entry.number }
    }

    prove if entry.strike is not none {
      any pile in piles {
        any it in pile { it.latest.number == entry.number }
      }
    }

    prove if entry.strike is not none {
      any it in piles.flat_map(pile => pile) { it.latest.number == entry.number }
    }
  }
}

proof fn piles_stay_apart(
  entries: [Entry],
  next: Int,
  minutes: [LocalTime],
  piles: [List<PlacedVisit>],
) {
  require are_identified(entries) and minutes.size == piles.size
  require every j in 0..minutes.size {
    every i in 0..j { minutes[i] != minutes[j] }
  }

  require every i in 0..piles.size { is_pile(entries, next, minutes[i], piles[i]) }
  claim are_apart(piles.flat_map(it => it))
  claim every it in piles.flat_map(pile => pile) {
    is_among(entries, it.latest) and any minute in minutes { pile_of(it.latest) == minute }
  }

  if piles.size > 0 {
    last = piles.size - 1
    piles_stay_apart(entries, next, minutes[..last], piles[..last])
    prove identical(piles.flat_map(it => it), piles[..last].flat_map(it => it) + piles[last])
  }
}
