// The proof that a log which follows the rules in corrections.stet does none of the harms.
part of visits

proof fn log_does_no_harm(entries: [Entry], placed: [PlacedVisit], log: [Visit]) {
  require are_numbered_apart(entries) and is_log_of(entries, placed, log)
  claim loses_no_work(entries, log) and invents_no_work(entries, log)
  claim every visit in log { has_no_struck_figure(entries, visit) }
  claim is_in_time_order(entries, log)

  work_is_kept(entries, placed, log)
  work_is_reported(entries, placed, log)
  figures_stand(entries, placed, log)
  times_ascend(entries, placed, log)
}

proof fn shows_what_is_noted(entries: [Entry], placed: [PlacedVisit], log: [Visit]) {
  require is_log_of(entries, placed, log)
  claim every i in 0..log.size {
    every event: Event {
      if is_noted(entries, placed[i].latest, event) {
        log[i].shows(event)
      } else {
        not log[i].shows(event) or (event is :reset and log[i].finding is :stopped)
      }
    }
  }

  claim every i in 0..log.size { log[i].at == placed[i].latest.reading.made_at }
}

proof fn is_in_some_visit(entries: [Entry], placed: [PlacedVisit], entry: Entry) {
  require are_identified(entries) and are_visits_of(entries, placed)
  require is_among(entries, entry) and counts(entry)
  claim any it in placed { speaks_for(entries, it.latest, entry) }

  has_last_word(entries, 1 << 63, entry)
}

proof fn work_is_kept(entries: [Entry], placed: [PlacedVisit], log: [Visit]) {
  require are_identified(entries) and is_log_of(entries, placed, log)
  claim loses_no_work(entries, log)

  prove every entry in entries {
    if counts(entry) {
      any i in 0..log.size {
        speaks_for(entries, placed[i].latest, entry) and log[i].shares_minute(entry)
      }
    }
  } by {
    is_in_some_visit(entries, placed, entry)
  }
}

proof fn work_is_reported(entries: [Entry], placed: [PlacedVisit], log: [Visit]) {
  require are_identified(entries) and is_log_of(entries, placed, log)
  claim invents_no_work(entries, log)
}

proof fn figures_stand(entries: [Entry], placed: [PlacedVisit], log: [Visit]) {
  require is_log_of(entries, placed, log)
  claim every visit in log { has_no_struck_figure(entries, visit) }
}

proof fn times_ascend(entries: [Entry], placed: [PlacedVisit], log: [Visit]) {
  require are_identified(entries) and is_log_of(entries, placed, log)
  claim is_in_time_order(entries, log)

  prove every i in 0..log.size {
    placed[i].first.0 == log[i].at or any entry in entries {
      entry.strike?.scope == :figures and log[i].shares_minute(entry)
    }
  }
}

proof fn work_interrupts(
  entries: [Entry],
  placed: [PlacedVisit],
  log: [Visit],
  entry: Entry,
  event: Event,
  from: Size,
  to: Size,
) {
  require are_numbered_apart(entries) and is_log_of(entries, placed, log)
  require is_among(entries, entry) and is_original(entries, entry)
  require counts(entry) and event is not :winding and notes(entry, event)
  claim if is_measurable(log, from, to) {
    not (placed[from].last < place_of(entry) < placed[to].first)
  }

  reordering_keeps_entries(entries, entries)
  is_in_some_visit(entries, placed, entry)
  shows_what_is_noted(entries, placed, log)
  if is_measurable(log, from, to)
      and placed.find_where(it => speaks_for(entries, it.latest, entry)) is some(own) {
    prove placed[own].first <= place_of(entry) <= placed[own].last
    prove placed[from].first <= placed[from].last

    // The reading's own visit can't be between the two, since it wouldn't be passed over.
    prove log[own].shows(event)

    // Nor can it be before them, since the first would be inside it, and have no figures.
    prove not is_inside_another(placed, from)
  }
}
