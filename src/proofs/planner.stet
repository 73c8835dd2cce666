// Why nothing that the planner learns rules out an itinerary that's still possible.
part of planner

import ../search { Clash }

proof fn possible_dates_remain(planner: Planner, known: [Requirement], dates: [Day]) {
  require is_possible(dates, planner.requirements, planner.states, planner.knowledge.skips)
  require every requirement in known {
    is_true(requirement, planner.requirements, planner.states, planner.knowledge.skips)
  }

  claim planner.knowledge.search.may_choose(dates, known)

  prove every skip in planner.knowledge.skips {
    every clash: Clash {
      if skip.shows_clash(clash) { not search.runs_into(dates, clash) }
    }
  } by {
    clash_was_turned_down(skip, clash, dates)
  }
}

proof fn clash_was_turned_down(skip: Skip, clash: Clash, dates: [Day]) {
  claim if skip.shows_clash(clash) and search.runs_into(dates, clash) { skip.rules_out(dates) }
}

proof fn plan_keeps_the_most(
  dates: [Day],
  plan: [Day],
  bookings: [Cancelable],
  states: [EventState],
) {
  require keeps_as_much(dates, plan, states), not search.is_preferred(dates, plan, bookings)
  require every booking in bookings {
    booking.event < states.size and states[booking.event].confirmed_date() == booking.date
  }

  require every event, state in states {
    if state.confirmed_date() is some(date) {
      any booking in bookings { booking.event == event and booking.date == date }
    }
  }

  claim keeps_as_much(plan, dates, states) and not search.beats(dates, plan)

  search.keeping_more_is_preferred(dates, plan, bookings)
}
