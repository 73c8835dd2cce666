// What a run may spend on cancellations, which of them comes next, and what they have cost.
import ./calls { Booked, Fee, Money }

// An amount as it's written on the command line.
pub type Allowance { pub readonly amount: Money }

pub const nothing = Allowance { amount: 0 }

pub Allowance is Shown {
  fn text(self) -> Text { "{@amount}" }
}

pub Allowance is FromText {
  misfit = "must be an amount of 0 or more, with at most two decimal places"

  fn read(text: Str) -> Allowance? {
    // Money alone would accept 1.000, which may have been meant as a thousand.
    if text.cut('.').1 is some(places) and places.size > 2 { return none }
    amount = try Money.read(text)
    if amount < 0 { none } else { Allowance { amount } }
  }
}

// Each command but `book` has an allowance, within which it may cancel any of the journey's
// bookings.
pub type Goal = book | rebook(allowance: Money) | cancel(allowance: Money)

pub type Budget {
  pub readonly allowance: Money,
  pub readonly names: List<Text>,  // of the events, by which ties are broken
  pub readonly spent: Money = 0,
  pub readonly canceled: List<Booked> = [],
}
  claim every method { @allowance == old @allowance and @names == old @names }

pub fn Budget.new(allowance: Money, names: [Text]) -> Budget { Budget { allowance, names } }

pub type Step = cancel(Booked) | stop(total: Money)

// In cents, what the run's cancellations would come to if these were charged as quoted.
pub spec fn Budget.total_with(self, to_go: [Booked]) -> Int {
  @spent.units + to_go.sum(booked => booked.reservation.offer.cancellation_fee.units)
}

// The lowest fee goes first, and then the date and the name decide.
pub spec fn Budget.goes_before(self, booked: Booked, other: Booked) -> Bool {
  offer = booked.reservation.offer
  others = other.reservation.offer
  if offer.cancellation_fee != others.cancellation_fee {
    offer.cancellation_fee < others.cancellation_fee
  } else if offer.date != others.date {
    offer.date < others.date
  } else {
    max(booked.event, other.event) < @names.size and @names[booked.event] < @names[other.event]
  }
}

// Given all the bookings that still have to go, says what to do. Returns none if there are none.
pub fn Budget.next_step(self, to_go: [Booked]) -> Step? {
  claim match result {
    none => to_go.is_empty()
    some(:stop(total)) => total.units == @total_with(to_go) and total > @allowance
    some(:cancel(booked)) => to_go.has(booked)
      and @total_with(to_go) <= @allowance.units
      and every other in to_go { not @goes_before(other, booked) }
  }

  // It never lets a fee take the run over its allowance.
  claim if result is some(:cancel(booked)) {
    @spent.units + booked.reservation.offer.cancellation_fee.units <= @allowance.units
  }

  first = try to_go.min_by(booked => {
    offer = booked.reservation.offer
    (offer.cancellation_fee, offer.date, @names[booked.event][..])
  })

  total = @spent + to_go.sum(booked => booked.reservation.offer.cancellation_fee)
  if total > @allowance { :stop(total) } else { :cancel(first) }
}

// `fee` is what the provider charged, which may not be what it quoted.
pub fn Budget.record(edit self, take booked: Booked, fee: Fee) {
  claim @spent == old @spent + fee and @canceled == old @canceled + [booked]

  @spent += fee
  @canceled.push(booked)
}
