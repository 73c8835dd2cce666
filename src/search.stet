// Finds the best itinerary when some events can't share a day.
//
// Gaps alone leave one set of dates that's the earliest for every event. A clash doesn't, since any
// of its events could be the one to wait, so the search has to try each.
part proofs/search

import ./calls { Fee }
import ./schedule { Day, Requirement, Span }

// These events can't all be on this day. They're in the file's order.
pub data Clash { day: Day, events: List<Size> } where events.size >= 2

pub spec fn runs_into(dates: [Day], clash: Clash) -> Bool {
  every event in clash.events { event < dates.size and dates[event] == clash.day }
}

spec fn ends_before(dates: [Day], others: [Day]) -> Bool {
  any last in others {
    every date in dates { date < last }
  }
}

spec fn wins_tie(dates: [Day], others: [Day]) -> Bool {
  any event in 0..min(dates.size, others.size) {
    dates[event] < others[event] and every earlier in 0..event { dates[earlier] == others[earlier] }
  }
}

// The order that README.md promises, kept apart from `is_better` so that they can't share a slip.
pub spec fn beats(dates: [Day], others: [Day]) -> Bool {
  ends_before(dates, others) or (not ends_before(others, dates) and wins_tie(dates, others))
}

// The last event decides, and then the first event in the file, the second, and so on. The search
// relies on this: postponing an event never makes an itinerary better.
fn is_better(dates: [Day], others: [Day]) -> Bool {
  claim if dates.size == others.size { result == beats(dates, others) }

  (dates.max() else 0, dates) < (others.max() else 0, others)
}

// It keeps its place, so that it needn't start again whenever something is learned.
pub type Search {
  pub readonly event_count: Size,
  clashes: Map<Day, List<Clash>> = Map(),

  // Every itinerary that still fits has, for each event, a date no earlier than in one of these.
  starts: Heap<List<Day>> = Heap(),
}
  claim every start in @starts.items() { start.size == @event_count }
  claim is_heap(@starts.items(), (a, b) => is_better(a, b))
  claim every day, of_day in @clashes {
    every clash in of_day { clash.day == day }
  }
  claim every method { @event_count == old @event_count }

pub spec fn Search.has_clash(self, clash: Clash) -> Bool {
  @clashes.get(clash.day) is some(of_day) and of_day.has(clash)
}

// Whether these are dates for every event, and avoid every clash.
pub spec fn Search.is_clear(self, dates: [Day]) -> Bool {
  dates.size == @event_count
    and every clash: Clash { not (@has_clash(clash) and runs_into(dates, clash)) }
}

// Whether the search has yet to go past these dates.
pub spec fn Search.can_reach(self, dates: [Day]) -> Bool {
  any start in @starts.items() { schedule.is_no_later(start, dates) }
}

// Whether these dates are among those that the search has to choose from.
pub spec fn Search.may_choose(self, dates: [Day], requirements: [Requirement]) -> Bool {
  @is_clear(dates) and @can_reach(dates) and schedule.are_met(requirements, dates)
}

pub fn Search.new(event_count: Size) -> Search {
  claim result.event_count == event_count and every clash: Clash { not result.has_clash(clash) }
  claim every dates: List<Day> { dates.size != event_count or result.can_reach(dates) }

  var search = Search { event_count }
  search.add_start(schedule.start_of_calendar(event_count))
  search
}

fn Search.add_start(edit self, take dates: List<Day>) {
  proved require dates.size == @event_count
  claim every start: List<Day> {
    @starts.items().has(start) == ((old @starts).items().has(start) or start == dates)
  }

  proof starts_are_ordered(@starts.items() + [dates], @event_count)
  @starts.push(dates, (a, b) => is_better(a, b))
}

fn Search.add_starts(edit self, take ways: List<List<Day>>) {
  proved require every way in ways { way.size == @event_count }
  claim every start in (old @starts).items() { @starts.items().has(start) }
  claim every way in ways { @starts.items().has(way) }

  for way in take ways { @add_start(way) }
}

// Different choices often lead to the same start, which is only tried once.
fn Search.take_best_start(edit self) -> List<Day>? {
  claim every start in (old @starts).items() { result == start or @starts.items().has(start) }
  claim if result is some(start) { start.size == @event_count }
  claim if result is some(start) {
    every other in (old @starts).items() { not beats(other, start) }
  }

  claim if result is none { (old @starts).items().is_empty() }

  loop {
    invariant every start in (old @starts).items() { @starts.items().has(start) }

    proof starts_are_ordered(@starts.items(), @event_count)
    start = try @starts.pop((a, b) => is_better(a, b))
    if @starts.peek() != start { return start }
  }
}

fn Search.add_clash(edit self, take clash: Clash) {
  claim every other: Clash {
    @has_clash(other) == ((old self).has_clash(other) or other == clash)
  }

  claim @starts.items() == (old @starts).items()

  @clashes.get_or_insert(clash.day, []).push_unique(clash)
}

pub fn Search.add_clashes(edit self, clashes: [Clash]) {
  claim every other: Clash {
    @has_clash(other) == ((old self).has_clash(other) or clashes.has(other))
  }

  claim @starts.items() == (old @starts).items()

  for clash in clashes { @add_clash(clash) }
}

// Returns the best dates that meet every requirement and avoid every clash, or none if none do.
// The requirements must rule out at least as much as those of each earlier call.
pub fn Search.best(edit self, requirements: [Requirement]) -> List<Day>? {
  claim if result is some(dates) { @may_choose(dates, requirements) }
  claim identical(@clashes, old @clashes)

  // It only gives none if no dates fit, and any that do are still there for the next call.
  claim every dates: List<Day> {
    if (old self).may_choose(dates, requirements) { result is not none and @can_reach(dates) }
  }

  claim every dates: List<Day> {
    if (old self).may_choose(dates, requirements) and result is some(best) {
      not beats(dates, best)
    }
  }

  loop {
    invariant every dates: List<Day> {
      if (old self).may_choose(dates, requirements) { @can_reach(dates) }
    }

    spec starts = @starts.items()
    start = try @take_best_start()
    dates = schedule.earliest_dates(requirements, start) else continue
    if dates != start {
      // Another start may now be better than these dates.
      @add_start(dates)
    } else if copy @first_clash(dates) is some(clash) {
      @add_starts(ways_around(clash, dates, requirements))
    } else {
      prove every other in starts {
        every later: List<Day> {
          if schedule.is_no_later(other, later) { not beats(later, dates) }
        }
      } by {
        postponing_never_helps(dates, other, later)
      }

      @add_start(dates)
      return dates
    }
  }
}

// Postpones each of the clash's events in turn. A way that's nowhere earlier than another is left
// out, or visits that have to come in a set order would still double the work with each one.
fn ways_around(clash: Clash, dates: [Day], requirements: [Requirement]) -> List<List<Day>> {
  proved require runs_into(dates, clash)
  claim every way in result { way.size == dates.size }
  claim every others: List<Day> {
    if schedule.is_no_later(dates, others)
        and schedule.are_met(requirements, others)
        and any event in clash.events { others[event] != clash.day } {
      any way in result { schedule.is_no_later(way, others) }
    }
  }

  next_day = Day.of(clash.day + 1) else return []
  var ways = List<List<Day>>()
  for event in clash.events {
    var postponed = copy dates
    postponed[event] = next_day
    way = schedule.earliest_dates(requirements, postponed) else continue
    if ways.any(other => is_nowhere_earlier(way, other)) { continue }
    ways.retain(other => not is_nowhere_earlier(other, way))
    ways.push(way)
  }

  ways
}

fn is_nowhere_earlier(dates: [Day], others: [Day]) -> Bool {
  for event, date in dates {
    if date < others[event] { return false }
  }

  true
}

fn Search.first_clash(self, dates: [Day]) -> read Clash? {
  claim if result is some(clash) { @has_clash(clash) and runs_into(dates, clash) }
  claim if result is none and dates.size == @event_count { @is_clear(dates) }

  for day in dates.sorted() {
    clashes = @clashes.get(day) else continue
    if clashes.first_where(clash => clash.events.all(event => dates[event] == day)) is some(clash) {
      return clash
    }
  }

  none
}

// ## Keeping bookings

// All that the search needs to know of a booking that can be canceled, for its fee.
pub data Cancelable { event: Size, date: Day, fee: Fee }

pub spec fn keeps(dates: [Day], booking: Cancelable) -> Bool {
  booking.event < dates.size and dates[booking.event] == booking.date
}

spec fn fees_lost(dates: [Day], bookings: [Cancelable]) -> Int {
  bookings.sum(booking => if keeps(dates, booking) { 0 } else { booking.fee.units })
}

spec fn bookings_lost(dates: [Day], bookings: [Cancelable]) -> Int {
  bookings.sum(booking => if keeps(dates, booking) { 0 } else { 1 })
}

// The order that README.md promises: the least in fees, the fewest canceled, and then the dates.
pub spec fn is_preferred(dates: [Day], others: [Day], bookings: [Cancelable]) -> Bool {
  extra_fees = fees_lost(dates, bookings) - fees_lost(others, bookings)
  extra_lost = bookings_lost(dates, bookings) - bookings_lost(others, bookings)
  if extra_fees != 0 {
    extra_fees < 0
  } else if extra_lost != 0 {
    extra_lost < 0
  } else {
    beats(dates, others)
  }
}

// Like `best`, but first it cancels as little as it can: the least in fees, and then the fewest.
pub fn Search.best_keeping(
  edit self,
  requirements: [Requirement],
  bookings: [Cancelable],
) -> List<Day>? {
  claim if result is some(dates) { @is_clear(dates) and schedule.are_met(requirements, dates) }
  claim identical(@clashes, old @clashes)
  claim every dates: List<Day> {
    if (old self).may_choose(dates, requirements) {
      @can_reach(dates) and result is some(best) and not is_preferred(dates, best, bookings)
    }
  }

  dates = try @best(requirements)
  if bookings.all(booking => dates[booking.event] == booking.date) { return dates }

  // Every itinerary cancels a booking that's outside its event's window, so it has no say.
  spans = try schedule.windows(requirements, @event_count)
  within = bookings.filter(booking => is_within(booking, spans))
  prove every others: List<Day> {
    every best: List<Day> {
      if @is_clear(others)
          and @is_clear(best)
          and schedule.are_met(requirements, others)
          and schedule.are_met(requirements, best) {
        is_preferred(others, best, bookings) == is_preferred(others, best, within)
      }
    }
  } by {
    only_windows_count(others, best, bookings, spans)
  }

  if within.all(booking => dates[booking.event] == booking.date) {
    prove fees_lost(dates, within) == 0 and bookings_lost(dates, within) == 0
    prove every others: List<Day> {
      if (old self).may_choose(others, requirements) { not is_preferred(others, dates, within) }
    }

    return dates
  }

  @cancel_least(requirements, within)
}

fn is_within(booking: Cancelable, spans: [Span]) -> Bool {
  spans.get(booking.event) is some(span) and span.has(booking.date)
}

fn Search.cancel_least(self, requirements: [Requirement], bookings: [Cancelable]) -> List<Day>? {
  claim if result is some(dates) { @is_clear(dates) and schedule.are_met(requirements, dates) }
  claim every dates: List<Day> {
    if @may_choose(dates, requirements) {
      result is some(best) and not is_preferred(dates, best, bookings)
    }
  }

  if @best_with(requirements, bookings) is some(dates) { return dates }

  // It either stays or goes, so no choice of bookings is tried twice. Once it stays, all those that
  // it leaves no room for are outside their windows, and go without being tried.
  disputed = try @disputed_booking(requirements, bookings)
  rest = bookings.filter(other => other != disputed)
  var trial = copy self

  // allow(deep-input): it goes one level deeper for each of the journey's bookings, at most.
  if_kept = trial.best_keeping(requirements + [disputed.requirement()], rest)
  if_canceled = @cancel_least(requirements, rest)

  prove every others: List<Day> {
    if @may_choose(others, requirements) and keeps(others, disputed) {
      if_kept is some(best) and not is_preferred(others, best, bookings)
    }
  } by {
    if if_kept is some(best) { keeping_one(others, best, bookings, disputed) }
  }

  prove every others: List<Day> {
    if @may_choose(others, requirements) and not keeps(others, disputed) {
      if_canceled is some(best) and not is_preferred(others, best, bookings)
    }
  } by {
    if if_canceled is some(best) { giving_one_up(others, best, bookings, disputed) }
  }

  kept = if_kept else return if_canceled
  if if_canceled is some(dates) and cancels_less(dates, kept, bookings) { dates } else { kept }
}

fn Cancelable.requirement(self) -> Requirement { :booked_on(@event, @date) }

// Given bookings that can't all be kept, picks the one to decide on first. Any would give the same
// dates, but the search is quickest with one that's at odds with many others. So this keeps one
// booking of a conflict, and picks the one that's then furthest outside its window.
fn Search.disputed_booking(
  self,
  requirements: [Requirement],
  bookings: [Cancelable],
) -> Cancelable? {
  claim if result is none { bookings.is_empty() }

  at_odds = schedule.needed_among(bookings, kept => @best_with(requirements, kept) is none)
  first = at_odds.first() else try bookings.first()
  spans = schedule.windows(requirements + [first.requirement()], @event_count) else return first
  pushed_out = bookings.filter(booking => not is_within(booking, spans))
  pushed_out.max_by(booking => {
    span = spans[booking.event]
    max(span.first - booking.date, booking.date - span.last)
  }) else first
}

fn Search.best_with(self, requirements: [Requirement], kept: [Cancelable]) -> List<Day>? {
  claim if result is some(dates) {
    @is_clear(dates)
      and schedule.are_met(requirements, dates)
      and every booking in kept { keeps(dates, booking) }
  }

  claim every dates: List<Day> {
    if @may_choose(dates, requirements) and every booking in kept { keeps(dates, booking) } {
      result is some(best) and not beats(dates, best)
    }
  }

  var trial = copy self
  trial.best(requirements + kept.map(booking => booking.requirement()))
}

fn cancels_less(dates: [Day], others: [Day], bookings: [Cancelable]) -> Bool {
  claim if dates.size == others.size { result == is_preferred(dates, others, bookings) }

  loss = loss_from(dates, bookings)
  other_loss = loss_from(others, bookings)
  if loss == other_loss { is_better(dates, others) } else { loss < other_loss }
}

// Returns the fees and the number of the bookings that these dates would cancel.
fn loss_from(dates: [Day], bookings: [Cancelable]) -> (calls.Money, Int) {
  claim result.0.units == fees_lost(dates, bookings) and result.1 == bookings_lost(dates, bookings)

  canceled = bookings.filter(booking => dates[booking.event] != booking.date)
  (canceled.sum(booking => booking.fee), canceled.size)
}

// ## Explaining a conflict

// These can't all hold, but could if any one of them were dropped.
pub data Conflict { requirements: List<Requirement>, clashes: List<Clash> = [] }

// Whether any dates at all, for this many events, would break one of its parts.
pub spec fn Conflict.leaves_no_dates(self, event_count: Size) -> Bool {
  every dates: List<Day> {
    if dates.size == event_count and schedule.are_met(@requirements, dates) {
      any clash in @clashes { runs_into(dates, clash) }
    }
  }
}

pub spec fn Search.is_stuck(self, requirements: [Requirement]) -> Bool {
  every dates: List<Day> {
    not (@is_clear(dates) and schedule.are_met(requirements, dates))
  }
}

// Explains why `best` found no dates. Clashes are only blamed if the requirements alone can be met.
pub fn Search.conflict(self, requirements: [Requirement]) -> Conflict {
  claim if @is_stuck(requirements) { result.leaves_no_dates(@event_count) }
  claim every requirement in result.requirements { requirements.has(requirement) }
  claim every clash in result.clashes { @has_clash(clash) }

  if schedule.earliest_dates(requirements, schedule.start_of_calendar(@event_count)) is none {
    return Conflict { requirements: schedule.conflict_among(requirements, @event_count) }
  }

  var trial = copy self, clashes = List<Clash>()
  for at, clash in @all_clashes() {
    invariant if @is_stuck(requirements) { trial.is_stuck(requirements) }
    invariant every other: Clash {
      if trial.has_clash(other) { clashes.has(other) or @all_clashes()[at..].has(other) }
    }

    spec before = trial
    trial.remove_clash(clash)

    // Dates that fit only now must have all of this clash's events on its day, so few are tried.
    on_its_day = clash.events.map(event => Requirement.booked_on(event, clash.day))
    if trial.can_meet(requirements + on_its_day) {
      trial.add_clash(clash)
      clashes.push(clash)
    }
  }

  Conflict {
    requirements: trial.needed_requirements(requirements),
    clashes: clashes.sorted_by(clash => (clash.day, clash.events)),
  }
}

fn Search.needed_requirements(self, requirements: [Requirement]) -> List<Requirement> {
  claim if @is_stuck(requirements) { @is_stuck(result) }
  claim every requirement in result { requirements.has(requirement) }

  schedule.needed_among(requirements, others => {
    var trial = copy self
    not trial.can_meet(others)
  })
}

fn Search.all_clashes(self) -> List<Clash> {
  claim every clash: Clash { result.has(clash) == @has_clash(clash) }

  @clashes.values().flat_map(of_day => of_day)
}

fn Search.remove_clash(edit self, clash: Clash) {
  claim every other: Clash {
    @has_clash(other) == ((old self).has_clash(other) and other != clash)
  }

  @clashes.get_or_insert(clash.day, []).retain(other => other != clash)
}

// Starts again, so it can be given any requirements.
fn Search.can_meet(edit self, requirements: [Requirement]) -> Bool {
  claim result or @is_stuck(requirements)
  claim identical(@clashes, old @clashes)

  @starts.clear()
  @add_start(schedule.start_of_calendar(@event_count))
  @best(requirements) is not none
}
