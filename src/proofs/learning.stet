// Why a day that a provider passed over is never planned again.
part of learning

proof fn rival_makes_a_clash(skip: Skip, clashes: [Clash], learned: Search, dates: [Day]) {
  require skip.rules_out(dates), learned.is_clear(dates)
  require every clash in clashes { skip.shows_clash(clash) and learned.has_clash(clash) }
  require every rival in skip.rivals {
    if skip.span.first <= rival.date <= skip.span.last {
      any clash in clashes { clash.day == rival.date }
    }
  }

  claim skip.shows_unavailable(skip.event, dates[skip.event])
}
