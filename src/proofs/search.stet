// Why a heap of starts gives the best itinerary first.
part of search

proof fn tie_break_is_total(dates: [Day], others: [Day], count: Int) {
  require 0 <= count <= dates.size, dates.size == others.size
  claim wins_tie(dates, others)
    or wins_tie(others, dates)
    or every event in 0..count { dates[event] == others[event] }

  if count > 0 { tie_break_is_total(dates, others, count - 1) }
}

proof fn beats_is_an_order(a: [Day], b: [Day], c: [Day]) {
  require a.size == b.size, b.size == c.size
  claim not (beats(a, b) and beats(b, a))
  claim not beats(a, c) or beats(a, b) or beats(b, c)

  tie_break_is_total(a, b, a.size)
}

proof fn starts_are_ordered(starts: [List<Day>], event_count: Size) {
  require every start in starts { start.size == event_count }
  claim is_strict_weak_order(starts, (a, b) => is_better(a, b))

  prove every a in starts {
    every b in starts {
      every c in starts {
        not (beats(a, b) and beats(b, a)) and (not beats(a, c) or beats(a, b) or beats(b, c))
      }
    }
  } by {
    beats_is_an_order(a, b, c)
  }
}

proof fn postponing_never_helps(best: [Day], start: [Day], dates: [Day]) {
  require best.size == start.size, schedule.is_no_later(start, dates), not beats(start, best)
  claim not beats(dates, best)

  beats_is_an_order(dates, start, best)
}

// Dates that cancel this booking gain nothing when it's counted again.
proof fn giving_one_up(dates: [Day], best: [Day], bookings: [Cancelable], canceled: Cancelable) {
  require not keeps(dates, canceled)
  require not is_preferred(dates, best, bookings.filter(other => other != canceled))
  claim not is_preferred(dates, best, bookings)

  rest = bookings.filter(other => other != canceled)
  prove fees_lost(best, bookings) - fees_lost(best, rest)
    <= fees_lost(dates, bookings) - fees_lost(dates, rest)
  prove bookings_lost(best, bookings) - bookings_lost(best, rest)
    <= bookings_lost(dates, bookings) - bookings_lost(dates, rest)
}

// Nor does a booking make any difference between dates that both keep it.
proof fn keeping_one(dates: [Day], best: [Day], bookings: [Cancelable], kept: Cancelable) {
  require keeps(dates, kept), keeps(best, kept)
  require not is_preferred(dates, best, bookings.filter(other => other != kept))
  claim not is_preferred(dates, best, bookings)
}

// Dates that stay inside the windows all cancel the bookings that are outside them.
proof fn only_windows_count(dates: [Day], best: [Day], bookings: [Cancelable], spans: [Span]) {
  require dates.size == spans.size, best.size == spans.size
  require every event, span in spans {
    span.first <= dates[event] <= span.last and span.first <= best[event] <= span.last
  }

  claim is_preferred(dates, best, bookings)
    == is_preferred(dates, best, bookings.filter(booking => is_within(booking, spans)))

  rest = bookings.filter(booking => is_within(booking, spans))
  prove fees_lost(best, bookings) - fees_lost(best, rest)
    == fees_lost(dates, bookings) - fees_lost(dates, rest)
  prove bookings_lost(best, bookings) - bookings_lost(best, rest)
    == bookings_lost(dates, bookings) - bookings_lost(dates, rest)
}

proof fn preference_is_an_order(a: [Day], b: [Day], c: [Day], bookings: [Cancelable]) {
  about is_preferred(a, b, bookings), is_preferred(b, c, bookings)

  require a.size == b.size, b.size == c.size

  claim not (is_preferred(a, b, bookings) and is_preferred(b, a, bookings))
  claim not is_preferred(a, c, bookings)
    or is_preferred(a, b, bookings)
    or is_preferred(b, c, bookings)
  claim if is_preferred(a, b, bookings) and is_preferred(b, c, bookings) {
    is_preferred(a, c, bookings)
  }

  beats_is_an_order(a, b, c)
}

pub proof fn keeping_more_is_preferred(dates: [Day], best: [Day], bookings: [Cancelable]) {
  require every booking in bookings {
    if keeps(best, booking) { keeps(dates, booking) }
  }

  require not is_preferred(dates, best, bookings)
  claim every booking in bookings {
    if keeps(dates, booking) { keeps(best, booking) }
  }

  claim not beats(dates, best)
}
