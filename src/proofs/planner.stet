// Why nothing that the planner learns rules out an itinerary that's still possible.
part of planner

import ../search { Clash }

proof fn possible_dates_remain(planner: Planner, known: [Requirement], dates: [Day]) {
  require is_possible(dates, planner.requirements, planner.stages, planner.knowledge.skips)
  require every requirement in known {
    is_true(requirement, planner.requirements, planner.stages, planner.knowledge.skips)
  }

  claim planner.knowledge.search.may_choose(dates, known)

  prove every skip in planner.knowledge.skips {
    every clash: Clash {
      if skip.shows_clash(clash) { not search.runs_into(dates, clash) }
    }
  } by {
    clash_was_turned_down(skip, clash, dates)
  }
}

proof fn clash_was_turned_down(skip: Skip, clash: Clash, dates: [Day]) {
  claim if skip.shows_clash(clash) and search.runs_into(dates, clash) { skip.rules_out(dates) }
}

proof fn plan_keeps_the_most(
  dates: [Day],
  plan: [Day],
  bookings: [Cancelable],
  stages: [Stage],
  movable: [Reservation?],
) {
  require keeps_as_much(dates, plan, stages, movable),
    not search.is_preferred(dates, plan, bookings)
  require every booking in bookings {
    booking.event < stages.size
      and confirmed_date(stages[booking.event], movable[booking.event]) == booking.date
  }

  require every event, stage in stages {
    if confirmed_date(stage, movable[event]) is some(date) {
      any booking in bookings { booking.event == event and booking.date == date }
    }
  }

  claim keeps_as_much(plan, dates, stages, movable) and not search.beats(dates, plan)

  search.keeping_more_is_preferred(dates, plan, bookings)
}
