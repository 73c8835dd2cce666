import ./calls { Reservation }
import ./outcomes { Charge }

const april_2: Day = 20_910

fn words_for(requirement: Requirement) -> Text { requirement_text(requirement, ["jab", "flight"]) }

fn days(first: Int, last: Int) -> Span { Span { first: april_2 + first, last: april_2 + last } }

// A conflict is only true if each line says what its requirement means.
test words_for {
  :not_before(1, april_2) => "flight must be on or after 2027-04-02"
  :not_after(1, april_2)  => "flight must be on or before 2027-04-02"
  :booked_on(1, april_2)  => "flight is already booked for 2027-04-02"
  :min_gap(0, 1, 21)      => "flight must be at least 21 days after jab"
  :min_gap(0, 1, 0)       => "flight can't be before jab"
  :min_gap(0, 1, -1)      => "flight must be at most 1 day before jab"
  :max_gap(0, 1, 21)      => "flight must be at most 21 days after jab"
  :max_gap(0, 1, 0)       => "flight can't be after jab"
  :max_gap(0, 1, -1)      => "flight must be at least 1 day before jab"
}

test "every run of unavailable days is shown" {
  expect words_for(:unavailable(1, [days(0, 2), days(4, 4), days(6, 7)]))
    == "flight isn't available: 2027-04-02 to 2027-04-04, 2027-04-06, 2027-04-08 to 2027-04-09"
}

test "as_shown does to every character what a section does" {
  for plane in 0..=16 {
    var cell = ""
    for code in plane * 0x10000..(plane + 1) * 0x10000 {
      if Char.of(u32(code)) is some(char) { cell.push_char(char) }
    }

    expect section("Title", [[cell]]) == "Title\n  {as_shown(cell)}\n"
  }
}

test "however a run ends, it shows every booking, unsettled reference and fee" {
  events = ["jab", "flight"].map(name => journeys.Event { name, source: :already_booked(0) })
  journey = Journey { name: "biscuit", currency: "EUR", events, requirements: [] }
  offer = Offer { date: april_2, is_refundable: false, cancellation_fee: 640 }
  halt = each(
    Halt.interrupted,
    :provider_failed(0, "it's down"),
    :conflict(Conflict { requirements: [:not_before(0, april_2)] }),
  )

  result = Outcome {
    ending: :halted(halt),
    bookings: [Booked { event: 1, reservation: Reservation { reference: "r-1", offer } }],
    unsettled: [["r-2", "r-3"], []],
    charges: [
      Charge { event: 0, reference: "r-4", fee: 25 },
      Charge { event: 1, reference: "r-5", fee: 0.50 },
    ],
  }

  expect outcome(Recalled { journey, currency: "EUR" }, result)
      .cut_text("These bookings still stand:\n").1
    == """
        2027-04-02  flight  640.00 EUR, nonrefundable  r-1
      These may still be held or booked, or have cost a fee, so ask their providers:
        jab  r-2
        jab  r-3
      Cancellation fees charged: 25.50 EUR
        jab     25.00 EUR  r-4
        flight  0.50 EUR   r-5

      """
}
