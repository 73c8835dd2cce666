// What a run learns from providers. Each offers its earliest free date, so a reply rules out the
// days before it.
//
// Events with the same provider are *rivals*. A day that a rival had may only have been taken by
// that rival, so a reply that skips it shows just that they can't share the day.
part proofs/learning

import ./outcomes { Halt }
import ./schedule { Day, Requirement, Span }
import ./search { Cancelable, Clash, Search }

// How one event's requests have gone so far.
pub data History {
  rivals: List<Rival> = [],  // those that had a date when the latest hold was asked for
  holds_asked: Int = 0,
  refusals: Int = 0,
  lapses: Int = 0,  // holds that ran short since the plan last moved
}

// ## What one reply shows

pub data Rival { event: Size, date: Day }

// Days that a provider passed over, when asked for this event while these rivals had their dates.
pub data Skip { event: Size, span: Span, rivals: List<Rival> }

// Whether one of the clash's events was passed over on its day, while just the others had that day.
pub spec fn Skip.shows_clash(self, clash: Clash) -> Bool {
  @span.first <= clash.day <= @span.last and every event: Size {
    clash.events.has(event) == (event == @event or @rivals.has(Rival { event, date: clash.day }))
  }
}

// Whether the event was passed over on this day, while no rival had it.
pub spec fn Skip.shows_unavailable(self, event: Size, day: Day) -> Bool {
  @event == event
    and @span.first <= day <= @span.last
    and every rival in @rivals { rival.date != day }
}

// Whether the provider has already turned this down: the event on one of these days, along with
// every rival that then had that day.
pub spec fn Skip.rules_out(self, dates: [Day]) -> Bool {
  @event < dates.size and @span.first <= dates[@event] <= @span.last and every rival in @rivals {
    rival.date != dates[@event] or (rival.event < dates.size and dates[rival.event] == rival.date)
  }
}

fn Skip.clashes(self) -> List<Clash> {
  claim every clash in result { @shows_clash(clash) }
  claim every rival in @rivals {
    if @span.first <= rival.date <= @span.last {
      any clash in result { clash.day == rival.date }
    }
  }

  @rivals.filter(rival => @span.has(rival.date)).map(rival => @clash_on(rival.date))
}

fn Skip.clash_on(self, day: Day) -> Clash {
  claim result.day == day and if @span.has(day) { @shows_clash(result) }

  others = @rivals.filter(rival => rival.date == day).map(rival => rival.event)
  Clash { day, events: (others + [@event]).sorted() }
}

fn Skip.unavailable(self) -> List<Span> {
  claim every day: Day {
    schedule.covers(result, day) == @shows_unavailable(@event, day)
  }

  @span.without(@rivals.map(rival => rival.date))
}

// ## What all of them show

pub type Knowledge {
  pub readonly skips: List<Skip> = [],         // all that providers have passed over
  pub readonly unavailable: List<List<Span>>,  // for each event
  pub readonly search: Search,                 // which has the clashes between rivals
  pub readonly freed: List<Day> = [],          // by cancellations, and not yet forgotten
}
  claim @unavailable.size == @search.event_count
  claim every method { @unavailable.size == old @unavailable.size }

  // All that it knows comes from days that providers passed over.
  claim every clash: Clash {
    if @search.has_clash(clash) {
      any skip in @skips { skip.shows_clash(clash) }
    }
  }
  claim every event, spans in @unavailable {
    every day: Day {
      if schedule.covers(spans, day) {
        any skip in @skips { skip.shows_unavailable(event, day) }
      }
    }
  }

  // It forgets nothing that a provider has turned down.
  claim every skip in @skips {
    skip.event < @unavailable.size and every dates: List<Day> {
      if skip.rules_out(dates) and @search.is_clear(dates) {
        schedule.covers(@unavailable[skip.event], dates[skip.event])
      }
    }
  }

pub fn Knowledge.new(event_count: Size) -> Knowledge {
  Knowledge { unavailable: List.filled(event_count, []), search: Search(event_count) }
}

pub fn Knowledge.learn(edit self, skip: Skip) {
  proved require skip.event < @unavailable.size

  // A day only becomes unavailable if it was passed over, and no rival had it.
  claim every day: Day {
    if schedule.covers(@unavailable[skip.event], day) {
      schedule.covers((old @unavailable)[skip.event], day)
        or (skip.span.first <= day <= skip.span.last
          and every rival in skip.rivals { rival.date != day })
    }
  }

  claim @skips == old @skips + [skip]

  @skips.push(skip)
  clashes = skip.clashes()
  @search.add_clashes(clashes)
  prove every dates: List<Day> {
    if skip.rules_out(dates) and @search.is_clear(dates) {
      skip.shows_unavailable(skip.event, dates[skip.event])
    }
  } by {
    rival_makes_a_clash(skip, clashes, @search, dates)
  }

  edit spans = @unavailable[skip.event]
  spans = schedule.merged(spans + skip.unavailable())
}

// Returns the best dates that avoid every clash. If there are none, it returns `plan` as it was,
// with the conflict.
pub fn Knowledge.next_plan(
  edit self,
  requirements: [Requirement],
  bookings: [Cancelable],
  plan: [Day],
) -> (List<Day>, Halt?) {
  if @search.best_keeping(requirements, bookings) is some(dates) { return (dates, none) }
  (copy plan, :conflict(@search.conflict(requirements)))
}

pub fn Knowledge.note_freed_day(edit self, day: Day) { @freed.push(day) }

// Learns everything again, apart from what was said of those days.
pub fn Knowledge.forget_freed_days(edit self) {
  claim @skips == (old self).skips_without_freed_days()

  if @freed.is_empty() { return }
  still_true = @skips_without_freed_days()
  self = Knowledge(@unavailable.size)
  for skip in still_true { @learn(skip) }
}

pub fn Knowledge.skips_without_freed_days(self) -> List<Skip> {
  claim if @freed.is_empty() { result == @skips }

  // Each is part of one that was learned, and has no day that has been freed.
  claim every piece in result {
    any skip in @skips {
      piece.event == skip.event
        and piece.rivals == skip.rivals
        and skip.span.first <= piece.span.first
        and piece.span.last <= skip.span.last
    }
  }

  claim every piece in result {
    every day in @freed { day < piece.span.first or day > piece.span.last }
  }

  // No other day is lost.
  claim every skip in @skips {
    every day in skip.span.first..=skip.span.last {
      @freed.has(day) or any piece in result {
        piece.event == skip.event
          and piece.rivals == skip.rivals
          and piece.span.first <= day <= piece.span.last
      }
    }
  }

  if @freed.is_empty() { return @skips }
  @skips.flat_map(skip => skip.span.without(@freed).map(span => Skip { ..skip, span }))
}
