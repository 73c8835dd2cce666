// Why `earliest_dates` may give up after one pass for each event.
//
// Suppose that some dates do meet every requirement. An event's *slack* is how far it still is from
// its date in those. A gap never leaves the event that it pushes with less slack than the event
// that pushed it. So at the end of a chain of k pushes, at least k events have that much slack or
// less, and no chain can be longer than there are events.
part of schedule

// The event whose postponement can break this requirement and so push another, if it's a gap.
spec fn pusher(requirement: Requirement) -> Size? {
  match requirement {
    :min_gap(from, _, _) => from
    :max_gap(_, to, _) => to
    else => none
  }
}

// How many of the first `count` events have this much slack or less.
spec fn count_within(dates: [Day], solution: [Day], slack: Int, count: Int) -> Int {
  claim 0 <= result <= max(count, 0)

  if count <= 0 or count > dates.size or count > solution.size { return 0 }
  count_within(dates, solution, slack, count - 1)
    + if solution[count - 1] - dates[count - 1] <= slack { 1 } else { 0 }
}

// `chains` has, for each event, the number of events in the chain of pushes that last moved it.
spec fn slack_bounds_chains(chains: [Int], dates: [Day], solution: [Day]) -> Bool {
  chains.size == dates.size == solution.size and every event in 0..dates.size {
    chains[event] <= count_within(dates, solution, solution[event] - dates[event], dates.size)
  }
}

// The length of the chain that ends with a move for this requirement.
spec fn chain_through(requirement: Requirement, chains: [Int]) -> Int {
  if pusher(requirement) is some(event) and event < chains.size { chains[event] + 1 } else { 1 }
}

proof fn moving_keeps_the_bound(
  chains: [Int],
  before: [Day],
  after: [Day],
  solution: [Day],
  requirement: Requirement,
  moved: Size,
) {
  require slack_bounds_chains(chains, before, solution), is_no_later(before, after)
  require moved < before.size, before[moved] < after[moved]
  require every event in 0..before.size { event == moved or before[event] == after[event] }
  require if pusher(requirement) is some(event) {
    event < before.size and solution[event] - before[event] <= solution[moved] - after[moved]
  }

  claim slack_bounds_chains(
    chains.with_item_at(moved, chain_through(requirement, chains)),
    after,
    solution,
  )
}

// No event has been moved past its date in any solution.
spec fn is_on_course(
  requirements: [Requirement],
  start: [Day],
  dates: [Day],
  chains: [Int],
) -> Bool {
  chains.size == dates.size and (every chain in chains { chain >= 0 }) and every others: List<Day> {
    if is_no_later(start, others) and are_met(requirements, others) {
      is_no_later(dates, others) and slack_bounds_chains(chains, dates, others)
    }
  }
}

// What's known of a requirement once this many passes have gone over it: a first date is never
// needed again, and a gap is only broken by the end of a chain that's at least that long.
spec fn is_due_after(passes: Int, requirement: Requirement, dates: [Day], chains: [Int]) -> Bool {
  passes <= 0 or match requirement {
    :not_before(event, day) | :booked_on(event, day) => event < dates.size and dates[event] >= day
    :min_gap(event, _, _) | :max_gap(_, event, _) =>
      is_met(requirement, dates) or (event < chains.size and chains[event] >= passes)
    :not_after(_, _) | :unavailable(_, _) => true
  }
}
