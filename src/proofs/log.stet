// The proof that a log which follows the rules in corrections.stet does none of the harms.
part of visits

proof fn log_does_no_harm(entries: [Entry], told: [Account], log: [Visit]) {
  require are_numbered_apart(entries) and is_log_of(entries, told, log)
  claim loses_no_work(entries, log) and invents_no_work(entries, log)
  claim every visit in log { has_no_struck_figure(entries, visit) }
  claim is_in_time_order(entries, log)

  work_is_kept(entries, told, log)
  work_is_reported(entries, told, log)
  figures_stand(entries, told, log)
  times_ascend(entries, told, log)
}

proof fn shows_what_is_noted(entries: [Entry], told: [Account], log: [Visit]) {
  require is_log_of(entries, told, log)
  claim every i in 0..log.size {
    every event: Event {
      if is_noted(entries, told[i].latest, event) {
        log[i].shows(event)
      } else {
        not log[i].shows(event) or (event is :reset and log[i].finding is :stopped)
      }
    }
  }

  claim every i in 0..log.size { log[i].at == told[i].latest.reading.made_at }
}

proof fn is_in_some_visit(entries: [Entry], told: [Account], entry: Entry) {
  require are_identified(entries) and are_accounts_of(entries, told)
  require is_among(entries, entry) and counts(entry)
  claim any account in told { speaks_for(entries, account.latest, entry) }

  has_last_word(entries, 1 << 63, entry)
}

proof fn work_is_kept(entries: [Entry], told: [Account], log: [Visit]) {
  require are_identified(entries) and is_log_of(entries, told, log)
  claim loses_no_work(entries, log)

  prove every entry in entries {
    if counts(entry) {
      any i in 0..log.size {
        speaks_for(entries, told[i].latest, entry) and log[i].shares_minute(entry)
      }
    }
  } by {
    is_in_some_visit(entries, told, entry)
  }
}

proof fn work_is_reported(entries: [Entry], told: [Account], log: [Visit]) {
  require are_identified(entries) and is_log_of(entries, told, log)
  claim invents_no_work(entries, log)
}

proof fn figures_stand(entries: [Entry], told: [Account], log: [Visit]) {
  require is_log_of(entries, told, log)
  claim every visit in log { has_no_struck_figure(entries, visit) }
}

proof fn times_ascend(entries: [Entry], told: [Account], log: [Visit]) {
  require are_identified(entries) and is_log_of(entries, told, log)
  claim is_in_time_order(entries, log)

  prove every i in 0..log.size {
    told[i].first.0 == log[i].at or any entry in entries {
      entry.strike?.scope == :figures and log[i].shares_minute(entry)
    }
  }
}

proof fn work_interrupts(
  entries: [Entry],
  told: [Account],
  log: [Visit],
  entry: Entry,
  event: Event,
  from: Size,
  to: Size,
) {
  require are_numbered_apart(entries) and is_log_of(entries, told, log)
  require is_among(entries, entry) and is_original(entries, entry)
  require counts(entry) and event is not :winding and notes(entry, event)
  claim if is_measurable(log, from, to) { not (told[from].last < place_of(entry) < told[to].first) }

  reordering_keeps_entries(entries, entries)
  is_in_some_visit(entries, told, entry)
  shows_what_is_noted(entries, told, log)
  if is_measurable(log, from, to)
      and told.find_where(it => speaks_for(entries, it.latest, entry)) is some(own) {
    prove told[own].first <= place_of(entry) <= told[own].last
    prove told[from].first <= told[from].last

    // The reading's own visit can't be between the two, since it wouldn't be passed over.
    prove log[own].shows(event)

    // Nor can it be before them, since the first would be inside it, and have no figures.
    prove not is_inside_another(told, from)
  }
}
