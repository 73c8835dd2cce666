// Why nothing that the planner learns rules out an itinerary that's still possible.
part of planner

proof fn possible_dates_remain(planner: Planner, known: [Requirement], dates: [Day]) {
  require is_possible(dates, planner.requirements, planner.stages, planner.skips)
  require every requirement in known {
    is_true(requirement, planner.requirements, planner.stages, planner.skips)
  }

  claim planner.search.may_choose(dates, known)

  prove every skip in planner.skips {
    every clash: Clash {
      if skip.shows_clash(clash) { not search.runs_into(dates, clash) }
    }
  } by {
    clash_was_turned_down(skip, clash, dates)
  }
}

proof fn clash_was_turned_down(skip: Skip, clash: Clash, dates: [Day]) {
  claim if skip.shows_clash(clash) and search.runs_into(dates, clash) { skip.rules_out(dates) }
}

proof fn rival_makes_a_clash(skip: Skip, clashes: [Clash], learned: Search, dates: [Day]) {
  require skip.rules_out(dates), learned.is_clear(dates)
  require every clash in clashes { skip.shows_clash(clash) and learned.has_clash(clash) }
  require every rival in skip.rivals {
    if skip.span.first <= rival.date <= skip.span.last {
      any clash in clashes { clash.day == rival.date }
    }
  }

  claim skip.shows_unavailable(skip.event, dates[skip.event])
}

proof fn plan_keeps_the_most(
  dates: [Day],
  plan: [Day],
  bookings: [Cancelable],
  stages: [Stage],
  movable: [Reservation?],
) {
  require keeps_as_much(dates, plan, stages, movable),
    not search.is_preferred(dates, plan, bookings)
  require every booking in bookings {
    booking.event < stages.size
      and confirmed_date(stages[booking.event], movable[booking.event]) == booking.date
  }

  require every event, stage in stages {
    if confirmed_date(stage, movable[event]) is some(date) {
      any booking in bookings { booking.event == event and booking.date == date }
    }
  }

  claim keeps_as_much(plan, dates, stages, movable) and not search.beats(dates, plan)

  search.keeping_more_is_preferred(dates, plan, bookings)
}
