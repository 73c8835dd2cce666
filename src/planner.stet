// Decides which call to make for each event, and learns from the replies. It uses no ports.
//
// The plan is always the earliest dates that fit all that's known. A provider offers its earliest
// free date, so each reply rules out the days before it, and the plan only ever moves later. When
// the plan moves past a hold, the planner backs up: it releases the hold and asks again.
//
// An event has at most one reservation at a time, and at most one call under way.
import ./calls { Call, Reply, Reservation }
import ./schedule { Day, Requirement, Span }

type Stage =
  | open
  | calling(Call)
  | held(Reservation)
  | already_booked(Day)         // by the user
  | in_doubt(reference: Text)   // a call failed, and a release will show what it did
  | unsettled(reference: Text)  // the release failed too

// The date that the provider is keeping for us.
fn Stage.date(self) -> Day? {
  match self {
    :held(reservation) => reservation.offer.date
    :already_booked(day) => day
    :open | :calling(_) | :in_doubt(_) | :unsettled(_) => none
  }
}

// Why the plan was abandoned.
pub type Halt =
  | conflict(List<Requirement>)
  | interrupted
  | provider_failed(event: Size, reason: Text)

// What has been learned of one event's provider.
type History { unavailable: List<Span> = [], holds_asked: Int = 0 }

pub type Planner {
  run_id: Text,
  requirements: List<Requirement>,  // the user's own
  stages: List<Stage>,
  histories: List<History>,
  plan: List<Day>,
  halt: Halt? = none,
}

// `run_id` begins each reference, so no other run may have the same one.
pub fn Planner.new(requirements: [Requirement], event_count: Size, run_id: Str) -> Planner {
  var stages = List.filled(event_count, Stage.open)
  for requirement in requirements {
    if requirement is :booked_on(event, day) { stages[event] = :already_booked(day) }
  }

  var planner = Planner {
    run_id,
    requirements,
    stages,
    histories: List.filled(event_count, History {}),
    plan: schedule.start_of_calendar(event_count),
  }

  planner.replan()
  planner
}

// Abandons the plan. Calls that are under way still finish, and all holds are then released.
pub fn Planner.stop(edit self, take reason: Halt) {
  if @halt is none { @halt = reason }
}

// ## Choosing calls

// Returns the call to make now for this event, if there's one. Pass its reply to `record`.
pub fn Planner.next_call(edit self, event: Size) -> Call? {
  call = try @choose_call(event)
  if call is :hold(_, _) { @histories[event].holds_asked += 1 }
  @stages[event] = :calling(call)
  call
}

fn Planner.choose_call(self, event: Size) -> Call? {
  match @stages[event] {
    :open if @halt is none => :hold(@next_reference(event), @window(event))
    :held(hold) if @halt is not none or not @is_on_plan(event) => :release(hold.reference)
    :in_doubt(reference) => :release(reference)
    :open | :held(_) | :calling(_) | :already_booked(_) | :unsettled(_) => none
  }
}

fn Planner.is_on_plan(self, event: Size) -> Bool { @stages[event].date() == @plan[event] }

fn Planner.next_reference(self, event: Size) -> Text {
  "{@run_id}-{event + 1}-{@histories[event].holds_asked + 1}"
}

// The dates that this event can have without disturbing any other that's held or booked.
fn Planner.window(self, event: Size) -> Span {
  var narrowed = copy @requirements
  for other, day in @plan {
    if @is_on_plan(other) { narrowed.push(:booked_on(other, day)) }
  }

  latest = schedule.latest_dates(narrowed, @plan.size) else panic("the plan meets all of these")
  Span { first: @plan[event], last: latest[event] }
}

// ## Learning from replies

pub fn Planner.record(edit self, event: Size, reply: Reply) {
  :calling(call) = @stages[event] else panic("a reply follows a call")
  match (call, reply) {
    (:hold(reference, window), :held(offer, _)) if window.has(offer.date) => {
      @stages[event] = :held(Reservation { reference, offer })
      if offer.date > window.first { @rule_out(event, Span { ..window, last: offer.date - 1 }) }
    }
    (:hold(_, window), :unavailable) => {
      @stages[event] = :open
      @rule_out(event, window)
    }
    (:release(_), :closed(_)) => @stages[event] = :open
    (:hold(reference, _), _) => @give_up(event, :in_doubt(reference), reply)
    (:release(reference), _) => @give_up(event, :unsettled(reference), reply)
  }
}

fn Planner.give_up(edit self, event: Size, take stage: Stage, reply: Reply) {
  @stages[event] = stage
  reason = if reply is :no_answer(why) { why } else { "its answer doesn't fit the request" }
  @stop(:provider_failed(event, reason))
}

fn Planner.rule_out(edit self, event: Size, span: Span) {
  edit spans = @histories[event].unavailable
  if spans.last() is some(previous) and previous.last + 1 == span.first {
    spans[spans.size - 1].last = span.last
  } else {
    spans.push(span)
  }

  @replan()
}

fn Planner.replan(edit self) {
  if @halt is not none { return }
  known = @known_requirements()
  if schedule.earliest_dates(known, @plan) is some(dates) {
    @plan = dates
  } else {
    @halt = :conflict(schedule.conflict_among(known, @plan.size))
  }
}

fn Planner.known_requirements(self) -> List<Requirement> {
  var learned = List<Requirement>()
  for event, history in @histories {
    if not history.unavailable.is_empty() { learned.push(:unavailable(event, history.unavailable)) }
  }

  @requirements + learned
}
