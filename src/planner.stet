// Decides which call to make for each event, and learns from the replies. It uses no ports.
//
// The plan is always the best itinerary that fits all that's known. A provider offers its earliest
// free date, so each reply rules out the days before it. When the plan moves away from a hold, the
// planner backs up: it releases the hold and asks again. Only what's true is ever learned, so a
// plan that's fully held is the best there is, whichever replies came first.
//
// event_states.stet says whether an event is booked, and who may cancel its booking.
part cancellations, endings, proofs/planner

import ./budgets { Budget }
import ./calls { Booked, Call, Fee, Offer, Reply, Reservation }
import ./event_states { EventState, Hold, Stage, safety_margin }
import ./instants { Instant }
import ./journeys { Address }
import ./learning { History, Knowledge, Rival, Skip }
import ./outcomes { Charge, Ending, Halt, Outcome, Quote }
import ./schedule { Day, Requirement, Span }
import ./search { Cancelable }

// How often a provider may go back on a hold before the run gives up.
const max_lost_holds = 3

// A nonrefundable confirmation that has been sent, and whose result isn't known yet.
type Commitment { event: Size, since: MonotonicTime }

pub type Planner {
  run_id: Text,
  pub readonly requirements: List<Requirement>,  // the user's own
  providers: List<Address?>,
  states: List<EventState>,
  histories: List<History>,
  knowledge: Knowledge,
  plan: List<Day>,
  halt: Halt? = none,
  commitment: Commitment? = none,
  charges: List<Charge> = [],

  // These are only used by a run that may cancel what earlier runs booked.
  pub readonly budget: Budget? = none,
  strays: List<Booked> = [],  // bookings that have no event in the plan, and so have to go
  cancellation: Cancellation? = none,
  course: Course = :free,
}
  claim @states.size == @plan.size == @providers.size == @knowledge.search.event_count
  claim @halt is some(:conflict(_)) or schedule.are_met(@requirements, @plan)
  claim every method { @requirements == old @requirements }
  claim every pub method except [record, record_cancellation] { @charges == old @charges }
  claim every pub method except [record] { @knowledge.skips == old @knowledge.skips }

  // From when something nonrefundable is confirmed until its result is known, every other event
  // stays held or booked.
  claim every event, state in @states {
    if state.stage.is_committing() {
      @commitment is some(commitment) and commitment.event == event
    }
  }
  claim if @commitment is some(commitment) {
    every other, state in @states { other == commitment.event or state.is_held_or_booked() }
  }

  // So does every event, on its date in the plan, while a cancellation is under way.
  claim if @cancellation is some(cancellation) {
    @has_to_cancel(cancellation.booked)
      and if cancellation.is_given_up {
        @halt is not none
      } else {
        every event, state in @states { state.is_ready_for(@plan[event]) }
      }
  }

  // Without a budget, it can cancel nothing from an earlier run. With one, it has no other way to
  // cancel.
  claim if @budget is none {
    @strays.is_empty()
      and @knowledge.freed.is_empty()
      and every state in @states { state.booking is not :movable(_) | :twice(_, _) }
  } else {
    every state in @states {
      state.booking is not :kept(_) | :refundable(_) and state.stage is not :calling(:cancel(_), _)
    }
  }

  claim every pub method except [allow_cancellations, record_cancellation] {
    @budget == old @budget and @strays == old @strays
  }
  claim every pub method except [allow_cancellations, record_cancellation, record] {
    every event, state in @states {
      state.booking.movable_booking() == (old @states)[event].booking.movable_booking()
    }
  }
  claim every pub method except [next_cancellation, record_cancellation] {
    @cancellation == old @cancellation
  }
  claim every stray in @strays { stray.event >= @states.size }

  // Once a plan is paid for, no signal stops the run unless a reply undoes that plan. If one has
  // come, no other plan is ever made.
  claim every pub method except [
    interrupt,
    send_cancellation,
    next_call,
    record,
    inherit,
    allow_cancellations,
  ] { @course == old @course }
  claim every pub method {
    if old @course is :finishing {
      @plan == old @plan and (@course is :finishing or @halt is not none)
    }
  }
  claim every pub method except [record, inherit, allow_cancellations] {
    if old @course is not :free {
      @course is not :free and (@halt == old @halt or @halt is not some(:interrupted))
    }
  }

  claim every state in @states { state.is_sound() }
  claim @halt is not none or every state in @states { state.booking is not :twice(_, _) }

  // Only a provider's reply, to this run or to its recovery, makes an event held or booked.
  claim every pub method except [record, inherit] {
    every event, state in @states { state.may_follow((old @states)[event]) }
  }

  // An event is never booked again, or canceled, if its booking is one that nobody may cancel.
  claim every pub method {
    every event, state in old @states {
      if state.booking is :kept(_) | :by_user(_) | :twice(_, _) { @states[event] == state }
    }
  }

  claim every event, state in @states {
    if state.booking is :by_user(day) { @requirements.has(:booked_on(event, day)) }
  }

  // A conflict is real: no itinerary is possible, and none would meet even the parts that it names.
  claim every dates: List<Day> {
    if is_possible(dates, @requirements, @states, @knowledge.skips) {
      @knowledge.search.can_reach(dates) and @halt is not some(:conflict(_))
    }
  }

  claim if @halt is some(:conflict(conflict)) { conflict.leaves_no_dates(@states.size) }

  // What a conflict says is true.
  claim if @halt is some(:conflict(conflict)) {
    (every clash in conflict.clashes { @knowledge.search.has_clash(clash) })
      and every requirement in conflict.requirements {
        is_true(requirement, @requirements, @states, @knowledge.skips)
      }
  }

  // With a budget, it plans around no booking but the user's own, and so blames no other.
  claim if @budget is not none and @halt is some(:conflict(conflict)) {
    every requirement in conflict.requirements {
      requirement is not :booked_on(_, _) or @requirements.has(requirement)
    }
  }

  // The plan is the best from the start, and stays so until the run is halted, which fixes it.
  claim every pub method {
    if (old self).has_best_plan() { @has_best_plan() }
  }
  claim every method {
    if old @halt is not none { @halt == old @halt and @plan == old @plan }
  }

  // The rivals that were noted for a request stay as they are until its reply is recorded.
  claim @histories.size == @states.size
  claim every pub method {
    every event, history in @histories {
      history.rivals == (old @histories)[event].rivals
        or ((old @states)[event].stage is :idle
          and @states[event].stage is :calling(:hold(_, _), _))
    }
  }

// Whether these dates meet the user's requirements, keep every booking that can't be canceled, and
// need nothing that a provider has turned down.
spec fn is_possible(
  dates: [Day],
  requirements: [Requirement],
  states: [EventState],
  skips: [Skip],
) -> Bool {
  dates.size == states.size
    and schedule.are_met(requirements, dates)
    and (every event, state in states {
      if state.booking is :kept(booking) { dates[event] == booking.offer.date }
    })
    and every skip in skips { not skip.rules_out(dates) }
}

// Whether these dates keep every booking that the others do.
spec fn keeps_as_much(dates: [Day], others: [Day], states: [EventState]) -> Bool {
  dates.size == states.size == others.size and every event, state in states {
    if state.confirmed_date() == others[event] { dates[event] == others[event] }
  }
}

// Of the possible itineraries that keep the bookings that the plan does, none keeps another as
// well, and none has better dates.
spec fn Planner.has_best_plan(self) -> Bool {
  @halt is not none or every dates: List<Day> {
    if is_possible(dates, @requirements, @states, @knowledge.skips)
        and keeps_as_much(dates, @plan, @states) {
      keeps_as_much(@plan, dates, @states) and not search.beats(dates, @plan)
    }
  }
}

// Whether it's the user's own, a booking that can't be canceled, or what a provider has said.
spec fn is_true(
  requirement: Requirement,
  given: [Requirement],
  states: [EventState],
  skips: [Skip],
) -> Bool {
  given.has(requirement) or match requirement {
    :booked_on(event, day) =>
      event < states.size and states[event].booking is :kept(booking) and booking.offer.date == day
    :unavailable(event, spans) => event < states.size and every day: Day {
      if schedule.covers(spans, day) {
        any skip in skips { skip.shows_unavailable(event, day) }
      }
    }
    else => false
  }
}

// Whether it's a refusal, or says that the planned day, which was asked for first, can't be had.
spec fn undoes_plan(call: Call, reply: Reply) -> Bool {
  match (call, reply) {
    (:confirm(_), :closed(_)) | (:hold(_, _), :unavailable) => true
    (:hold(_, window), :held(offer, _)) => offer.date != window.first
    else => false
  }
}

// `run_id` begins each reference, so no other run may have the same one.
pub fn Planner.new(requirements: [Requirement], providers: [Address?], run_id: Str) -> Planner {
  claim result.requirements == requirements and result.providers == providers
  claim every state in result.states { state.is_as_in_file() }
  claim result.charges.is_empty() and result.knowledge.skips.is_empty()
  claim result.has_best_plan() and result.budget is none

  event_count = providers.size
  var states = List.filled(event_count, EventState {})
  for requirement in requirements {
    if requirement is :booked_on(event, day) { states[event].booking = :by_user(day) }
  }

  var knowledge = Knowledge(event_count)
  (plan, halt) = knowledge.next_plan(requirements, [], schedule.start_of_calendar(event_count))
  histories = List.filled(event_count, History {})
  Planner { run_id, requirements, providers, states, histories, knowledge, plan, halt }
}

pub spec fn Planner.event_count(self) -> Int { @states.size }

// The event's booking, if it's one that's never to be canceled.
pub spec fn Planner.booking_to_keep(self, event: Size) -> Reservation? {
  if event < @states.size and @states[event].booking is :kept(booking) { booking } else { none }
}

// Plans around a booking that an earlier run made. Call this before any `next_call`.
pub fn Planner.inherit(edit self, event: Size, take booking: Reservation) {
  require @states[event] == EventState {} and @budget is none
  claim @states == (old @states).with_item_at(event, EventState { booking: :kept(booking) })

  @states[event].booking = :kept(booking)
  @replan()
}

// Abandons the plan, unless its last cancellation has been sent. Calls that are under way still
// finish, and all holds are then released.
pub fn Planner.interrupt(edit self) {
  claim if old @course is :free {
    @halt is not none
  } else {
    @course is :finishing and @halt == old @halt
  }

  if @course is :free { @stop(:interrupted) } else { @course = :finishing }
}

// Abandons any plan, because a later run couldn't be told what this one does.
pub fn Planner.stop_for_failed_save(edit self, take reason: Text) { @stop(:save_failed(reason)) }

pub fn Planner.is_halted(self) -> Bool { @halt is not none }

fn Planner.stop(edit self, take reason: Halt) {
  proved require reason is not :conflict(_)

  if @halt is none { @halt = reason }
}

// ## Choosing calls

// Returns the call to make now for this event, if there's one. Pass its reply to `record`.
pub fn Planner.next_call(edit self, event: Size, now: Instant) -> Call? {
  require event < @states.size

  // Nothing at all is confirmed until every other event has a date that fits, and no hold is
  // within a minute of running out.
  claim if result is some(:confirm(_)) {
    schedule.are_met(@requirements, @plan) and every other, state in old @states {
      state.is_secured_for(@plan[other])
        and if state.stage is :held(hold) {
          now.wall + 60s < hold.expiry.wall and now.monotonic + 60s < hold.expiry.monotonic
        }
    }
  }

  // Nor until every booking that has to go has gone, so the event has no other.
  claim if result is some(:confirm(_)) {
    @states[event].booking is :unbooked and every booked: Booked { not @has_to_cancel(booked) }
  }

  // No hold is let go while a cancellation is under way, or within a minute of one that got no
  // answer.
  claim if @cancellation is some(cancellation) {
    result is none or (cancellation.is_given_up and now.monotonic >= cancellation.since + 60s)
  }

  claim @states
    == if result is some(call) {
      (old @states).with_item_at(event, EventState {
        stage: :calling(call, now),
        booking: if call is :cancel(_) { :unbooked } else { (old @states)[event].booking },
      })
    } else {
      old @states
    }

  claim if result is some(:hold(_, _) | :confirm(_)) { old @halt is none }

  // A plan is also bound once a run that has canceled something begins to confirm it.
  claim (@course is :free)
    == (old @course is :free
      and not (result is some(:confirm(_))
        and @budget is some(budget)
        and not budget.canceled.is_empty()))

  // A booking is only canceled if it's refundable, and the plan can't keep it or there's no plan.
  claim if result is some(:cancel(booking)) {
    @budget is none
      and booking.offer.is_refundable
      and (@plan[event] != booking.offer.date or @halt is some(:conflict(_)))
  }

  // A nonrefundable confirmation that has no answer stays undecided for at least a minute.
  claim if result is some(:confirm(hold)) and not hold.offer.is_refundable {
    @commitment == Commitment { event, since: now.monotonic }
  }

  claim if old @commitment is some(commitment) and now.monotonic < commitment.since + 60s {
    @commitment is some(still) and still.event == commitment.event
  }

  // A hold that the plan has abandoned is released.
  claim if (old @states)[event].stage is :held(hold) and old @commitment is none {
    if old @halt is not none or hold.reservation.offer.date != @plan[event] {
      result == :release(hold.reservation.reference)
        or (@cancellation is some(cancellation)
          and (not cancellation.is_given_up or now.monotonic < cancellation.since + 60s))
    }
  }

  // When a hold is asked for, each rival either has nothing at the provider, or has a date that's
  // noted. So no rival's own request is under way, and its day can't be mistaken for a stranger's.
  claim if result is some(:hold(_, _)) {
    every other, state in old @states {
      if other != event and @providers[other] == @providers[event] and state.competes() {
        state.is_rival_for(@plan[other])
          and @histories[event].rivals.has(Rival { event: other, date: @plan[other] })
      }
    }
  }

  // Only a rival that has that date is noted.
  claim if result is some(:hold(_, _)) {
    every rival in @histories[event].rivals {
      rival.event != event
        and rival.event < @states.size
        and @providers[rival.event] == @providers[event]
        and @states[rival.event].is_rival_for(rival.date)
    }
  }

  // No reservation is forgotten.
  claim every other, state in old @states {
    every reference: Text {
      if state.has_reference(reference) { @states[other].has_reference(reference) }
    }
  }

  claim if result is some(:hold(reference, _)) { @states[event].has_reference(reference) }

  if @has_stale_commitment(now) { @commitment = none }

  // Even a release has to wait, since the other events must stay held until this one is decided.
  if @commitment is some(commitment) and commitment.event != event { return none }
  if @awaits_cancellation(now) { return none }

  call = try @choose_call(event, now)
  prove if call is :confirm(_) and @states[event].booking is :movable(reservation) {
    @has_to_cancel(Booked { event, reservation })
  }

  if call is :confirm(hold) and not hold.offer.is_refundable {
    @commitment = Commitment { event, since: now.monotonic }
  }

  // A plan that follows a refusal may need no more than what was canceled for an earlier one.
  if call is :confirm(_) and @budget is some(budget) and not budget.canceled.is_empty() { @bind() }

  if call is :hold(_, _) {
    @histories[event].holds_asked += 1
    @histories[event].rivals = @rivals_with_dates(event)
  }

  if @states[event].stage is :held(hold) and not hold.is_fresh(now) { @count_lapse(event) }
  @states[event].begin(call, now)
  call
}

// If the provider has gone silent, all we can do is wait until it may no longer act on the call.
fn Planner.has_stale_commitment(self, now: Instant) -> Bool {
  commitment = @commitment else return false
  @states[commitment.event].stage is :unsettled(_)
    and now.monotonic >= commitment.since + safety_margin
}

fn Planner.count_lapse(edit self, event: Size) {
  @histories[event].lapses += 1
  if @histories[event].lapses >= max_lost_holds {
    @stop(:provider_failed(event, "its holds run out before they can be confirmed"))
  }
}

fn Planner.choose_call(self, event: Size, now: Instant) -> Call? {
  match @states[event].stage {
    :idle if @needs_hold(event) and @may_ask(event) => :hold(@next_reference(event), @window(event))
    :idle => :cancel(try @abandoned_booking(event))
    :held(hold) if @halt is not none or not @is_held(event, now) =>
      :release(hold.reservation.reference)
    :held(hold) if @may_confirm(event, hold.reservation.offer, now) => :confirm(hold.reservation)
    :in_doubt(reference) => :release(reference)
    :calling(_, _) | :held(_) | :unsettled(_) => none
  }
}

// Whether the event is booked for its date in the plan, and has nothing else at its provider.
fn Planner.is_booked(self, event: Size) -> Bool { @states[event].is_booked_for(@plan[event]) }

// Whether the event is held for its date in the plan, with time to spare.
fn Planner.is_held(self, event: Size, now: Instant) -> Bool {
  @states[event].stage is :held(hold)
    and hold.reservation.offer.date == @plan[event]
    and hold.is_fresh(now)
}

fn Planner.needs_hold(self, event: Size) -> Bool {
  @halt is none and @states[event].can_take_hold() and not @is_booked(event)
}

// A booking outlives a run that's only stopped, since the journey can still be finished.
fn Planner.abandoned_booking(self, event: Size) -> read Reservation? {
  :refundable(booking) = @states[event].booking else return none
  if @halt is some(:conflict(_)) or not @is_booked(event) { booking } else { none }
}

fn Planner.are_rivals(self, event: Size, other: Size) -> Bool {
  other != event and @providers[other] == @providers[event]
}

// A reply can only be understood if we know each day that a rival may have taken, so rivals ask one
// at a time. It only tests the plan if those that are off the plan have let go first.
fn Planner.may_ask(self, event: Size) -> Bool {
  claim if result {
    every other, state in @states {
      if @are_rivals(event, other) and state.competes() { state.is_rival_for(@plan[other]) }
    }
  }

  for other, state in @states {
    if not @are_rivals(event, other) or state.can_take_hold() { continue }
    if state.contested_date() != @plan[other] { return false }
  }

  true
}

fn Planner.rivals_with_dates(self, event: Size) -> List<Rival> {
  claim every other, state in @states {
    if @are_rivals(event, other) and state.contested_date() is some(date) {
      result.has(Rival { event: other, date })
    }
  }

  claim every rival in result {
    rival.event < @states.size
      and @are_rivals(event, rival.event)
      and @states[rival.event].is_rival_for(rival.date)
  }

  var rivals = List<Rival>()
  for other, state in @states {
    if @are_rivals(event, other) and state.contested_date() is some(date) {
      rivals.push(Rival { event: other, date })
    }
  }

  rivals
}

// Nothing is confirmed until every event has its date, and every booking that has to go has gone.
// The holds that are free to cancel then go together, and the rest go one at a time, so that a
// refusal finds as little at stake as it can.
fn Planner.may_confirm(self, event: Size, offer: Offer, now: Instant) -> Bool {
  claim if result {
    (every booked: Booked { not @has_to_cancel(booked) }) and every other, state in @states {
      other == event
        or (state.is_secured_for(@plan[other])
          and (if state.stage is :held(hold) { hold.is_fresh(now) })
          and (offer.is_refundable or state.is_held_or_booked()))
    }
  }

  for other, state in @states {
    is_ready = match state.stage {
      :held(hold) => @is_held(other, now)
        and (offer.is_free_to_cancel() or goes_before(offer, event, hold.reservation.offer, other))
      :calling(:confirm(hold), _) => hold.offer.date == @plan[other]
        and offer.is_free_to_cancel()
        and hold.offer.is_free_to_cancel()
      else => @is_booked(other)
    }

    if other != event and not is_ready { return false }
  }

  @bookings_to_go().is_empty()
}

fn goes_before(offer: Offer, event: Size, other_offer: Offer, other: Size) -> Bool {
  (not offer.is_refundable, offer.cancellation_fee, event)
    < (not other_offer.is_refundable, other_offer.cancellation_fee, other)
}

fn Planner.next_reference(self, event: Size) -> Text {
  "{@run_id}-{event + 1}-{@histories[event].holds_asked + 1}"
}

// The dates that this event can have without disturbing any other that's held or booked.
fn Planner.window(self, event: Size) -> Span {
  claim if @states[event].booking is :movable(own) and own.offer.date != @plan[event] {
    own.offer.date < result.first or own.offer.date > result.last
  }

  var narrowed = copy @requirements
  for other, day in @plan {
    if @states[other].has_date(day) { narrowed.push(:booked_on(other, day)) }
  }

  latest = schedule.latest_dates(narrowed, @plan.size) else panic("the plan meets all of these")
  window = Span { first: @plan[event], last: latest[event] }

  // The provider would pass over the day that the event's own booking takes, though it can have
  // that.
  if @states[event].booking.date() is some(own) and window.first < own <= window.last {
    return Span { ..window, last: own - 1 }
  }

  window
}

// ## Learning from replies

pub fn Planner.record(edit self, event: Size, reply: Reply) {
  claim every other, state in old @states { other == event or @states[other] == state }

  // The event is only held if this reply says so, for that date and on those terms. A hold is taken
  // to last no longer than the reply says, counted from when it was asked for.
  claim match @states[event].stage {
    :held(hold) => (old @states)[event].stage is :calling(:hold(reference, _), since)
      and reply is :held(offer, lasts)
      and hold.reservation == Reservation { reference, offer }
      and hold.expiry.wall == since.wall + lasts
      and hold.expiry.monotonic == since.monotonic + lasts
    :idle | :in_doubt(_) | :unsettled(_) => true
    :calling(_, _) => false
  }

  // It's only booked in the same way, and it keeps any booking that it had. Only the confirmation
  // of an event with no booking lets the run go on.
  claim @states[event].booking == (old @states)[event].booking
    or ((old @states)[event].stage is :calling(call, _)
      and reply is :booked(offer)
      and @states[event].booking.adds(
        Reservation { reference: call.reference(), offer },
        (old @states)[event].booking,
      )
      and if call is :confirm(hold) {
        hold.offer == offer and (old @states)[event].booking is :unbooked
      } else {
        @halt is not none
      })

  // A reference is only forgotten once its provider has closed it, after which no call can use it.
  claim @states[event].stage.live_reference() == (old @states)[event].stage.live_reference()
    or (@states[event].stage is :idle
      and (reply is :closed(_) or @states[event].booking != (old @states)[event].booking))

  // Days only count as passed over if they were asked for, and the reply had a later one or none.
  // They only stop counting if a cancellation has since freed them.
  claim @knowledge.skips == old @knowledge.skips
    or @knowledge.skips == (old self).skips_in_force()
    or ((old @states)[event].stage is :calling(:hold(_, window), _)
      and @knowledge.skips.last() is some(skip)
      and @knowledge.skips == (old self).skips_in_force() + [skip]
      and skip.event == event
      and skip.rivals == (old @histories)[event].rivals
      and window.first <= skip.span.first
      and skip.span.last <= window.last
      and (reply is :unavailable or (reply is :held(offer, _) and skip.span.last < offer.date)))

  claim if reply is :no_answer(_) { @commitment == old @commitment }

  // A signal that was put off stops the run if this reply undoes the plan, and only then.
  claim (old @states)[event].stage is :calling(call, _)
    and if undoes_plan(call, reply) {
      old @course is not :finishing or @halt is not none
    } else {
      @course == old @course and (@halt == old @halt or @halt is not some(:interrupted))
    }

  // Whenever a reservation ends with a fee, that fee is recorded once, and no other is added or
  // lost. A request for a hold that's answered with a fee has yet to end, since it's then released.
  claim if reply is :closed(fee) and fee > 0 and @states[event].stage is :idle {
    (old @states)[event].stage.live_reference() is some(reference)
      and @charges == old @charges + [Charge { event, reference, fee }]
  } else {
    @charges == old @charges
  }

  claim if reply is :closed(_) and (old @states)[event].stage is :calling(call, _) {
    @states[event].stage == if call is :hold(reference, _) { :in_doubt(reference) } else { :idle }
  }

  :calling(call, since) = @states[event].stage else panic("a reply follows a call")
  has_allowance = @budget is not none
  match (call, reply) {
    (:hold(reference, window), :held(offer, lasts)) if window.has(offer.date) => {
      // The provider started counting at some time after we began the call.
      expiry = since.plus(lasts)
      @states[event].stage = :held(Hold { reservation: Reservation { reference, offer }, expiry })
      if offer.date > window.first { @rule_out(event, Span { ..window, last: offer.date - 1 }) }
    }
    (:hold(reference, window), :unavailable) => {
      // A delayed copy of the request could take a day that comes free, unless it's released.
      @states[event].stage = :in_doubt(reference)
      @rule_out(event, window)
    }
    (:confirm(hold), :booked(offer)) if offer == hold.offer =>
      @states[event].record_booking(hold, has_allowance)
    (:confirm(hold), :closed(fee)) => {
      @reopen(event, hold.reference, fee)
      @forget_freed_days()
      @replan()  // The plan may have been bent to keep this date.
      @histories[event].refusals += 1
      if @histories[event].refusals >= max_lost_holds {
        @stop(:provider_failed(event, "it keeps refusing to confirm its holds"))
      }
    }
    (:release(reference), :closed(fee)) => @reopen(event, reference, fee)
    (:cancel(booking), :closed(fee)) => @reopen(event, booking.reference, fee)

    // This is how we learn that a confirmation went through although its reply was lost.
    (:release(reference), :booked(offer)) => {
      @stop(:provider_failed(event, reason_in(reply)))
      @states[event].record_booking(Reservation { reference, offer }, has_allowance)
    }
    (:hold(reference, _), _) => @give_up(event, :in_doubt(reference), reply)
    (:confirm(hold), _) => @give_up(event, :in_doubt(hold.reference), reply)
    (:release(reference), _) => @give_up(event, :unsettled(reference), reply)
    (:cancel(booking), _) => @give_up(event, :unsettled(booking.reference), reply)
  }

  if @states[event].stage is not :in_doubt(_) | :unsettled(_) { @commitment = none }
}

fn Planner.reopen(edit self, event: Size, reference: Str, fee: Fee) {
  proved require event < @states.size and @states[event].stage is :calling(_, _)

  @states[event].stage = :idle
  if fee > 0 { @charges.push(Charge { event, reference, fee }) }
}

fn Planner.give_up(edit self, event: Size, take stage: Stage, reply: Reply) {
  proved require event < @states.size and @states[event].stage is :calling(_, _)
  proved require stage is :in_doubt(_) | :unsettled(_)

  @stop(:provider_failed(event, reason_in(reply)))
  @states[event].stage = stage
}

fn reason_in(reply: Reply) -> Text {
  if reply is :no_answer(why) { why } else { "its answer doesn't fit the request" }
}

// Learns from the days that the event's provider has passed over.
fn Planner.rule_out(edit self, event: Size, span: Span) {
  proved require event < @states.size and (@cancellation is none or @halt is not none)
  claim @knowledge.skips
    == (old self).skips_in_force() + [Skip { event, span, rivals: (old @histories)[event].rivals }]

  @forget_freed_days()
  @knowledge.learn(Skip { event, span, rivals: @histories[event].rivals })
  for edit each in @histories { each.lapses = 0 }
  @replan()
}

// A day may have been passed over just because a booking took it. This is left until the plan has
// to change anyway, so that a cancellation doesn't undo the itinerary that it was made for.
fn Planner.forget_freed_days(edit self) {
  claim @knowledge.skips == (old self).skips_in_force()

  if @halt is none { @knowledge.forget_freed_days() }
}

spec fn Planner.skips_in_force(self) -> List<Skip> {
  if @halt is none { @knowledge.skips_without_freed_days() } else { @knowledge.skips }
}

fn Planner.replan(edit self) {
  proved require @cancellation is none or @halt is not none
  claim @has_best_plan()

  // No possible itinerary would cancel less in fees, or as little and fewer bookings.
  claim every dates: List<Day> {
    if @halt is none and is_possible(dates, @requirements, @states, @knowledge.skips) {
      not search.is_preferred(dates, @plan, (old self).bookings_to_keep())
    }
  }

  // The plan has fallen through, so a signal that was put off for it now takes effect.
  if @course is :finishing { @stop(:interrupted) }
  @course = :free
  if @halt is not none { return }

  known = @known_requirements()
  prove every dates: List<Day> {
    if is_possible(dates, @requirements, @states, @knowledge.skips) {
      @knowledge.search.may_choose(dates, known)
    }
  } by {
    possible_dates_remain(self, known, dates)
  }

  prove every dates: List<Day> {
    if @knowledge.search.is_clear(dates) and schedule.are_met(known, dates) {
      is_possible(dates, @requirements, @states, @knowledge.skips)
    }
  }

  bookings = @bookings_to_keep()
  (plan, halt) = @knowledge.next_plan(known, bookings, @plan)
  prove every dates: List<Day> {
    if halt is none
        and is_possible(dates, @requirements, @states, @knowledge.skips)
        and keeps_as_much(dates, plan, @states) {
      keeps_as_much(plan, dates, @states) and not search.beats(dates, plan)
    }
  } by {
    plan_keeps_the_most(dates, plan, bookings, @states)
  }

  @plan = plan
  @halt = halt
}

fn Planner.bookings_to_keep(self) -> List<Cancelable> {
  claim every booking in result {
    booking.event < @states.size and @states[booking.event].confirmed_date() == booking.date
  }

  claim every event, state in @states {
    if state.stage is :calling(:confirm(found), _) {
      result.has(Cancelable { event, date: found.offer.date, fee: found.offer.cancellation_fee })
    }
  }

  claim every event, state in @states {
    if state.booking is :refundable(found) | :movable(found) {
      result.has(Cancelable { event, date: found.offer.date, fee: found.offer.cancellation_fee })
    }
  }

  var bookings = List<Cancelable>()
  for event, state in @states {
    if state.cancelable_booking() is some(found) {
      bookings.push(Cancelable { event, date: found.offer.date, fee: found.offer.cancellation_fee })
    }
  }

  bookings
}

fn Planner.known_requirements(self) -> List<Requirement> {
  claim every requirement in @requirements { result.has(requirement) }
  claim every requirement in result {
    is_true(requirement, @requirements, @states, @knowledge.skips)
  }

  claim every event, state in @states {
    if state.booking is :kept(booking) { result.has(:booked_on(event, booking.offer.date)) }
  }

  claim every event, spans in @knowledge.unavailable {
    spans.is_empty() or result.has(:unavailable(event, spans))
  }

  var learned = List<Requirement>()
  for event, spans in @knowledge.unavailable {
    if @states[event].booking is :kept(booking) {
      learned.push(:booked_on(event, booking.offer.date))
    }

    if not spans.is_empty() { learned.push(:unavailable(event, spans)) }
  }

  @requirements + learned
}
