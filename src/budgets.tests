import ./calls { Offer, Reservation }
import ./schedule { Day }

fn amount_of(text: Str) -> Money? { Allowance.read(text)?.amount }

test amount_of {
  "0"      => 0
  "680"    => 680
  "680.5"  => 680.50
  "679.99" => 679.99
  "1.005"  => none
  "1.000"  => none
  "-5"     => none
  "-0.01"  => none
  "1,000"  => none
  "lots"   => none
  ""       => none
}

fn booked(event: Size, date: Day, cancellation_fee: Fee) -> Booked {
  offer = Offer { date, is_refundable: event != 0, cancellation_fee }
  Booked { event, reservation: Reservation { reference: "r-{event}", offer } }
}

const names: List<Text> = ["flight", "vaccination", "microchip", "boarding"]

test "the lowest fee goes first, even if it's nonrefundable, and then the date and the name decide" {
  budget = Budget(100, names)
  in_order = [booked(0, 9, 5), booked(2, 3, 15), booked(1, 3, 15), booked(3, 4, 15)]
  for done in 0..4 {
    expect budget.next_step(in_order[done..].reversed()) == :cancel(in_order[done])
  }
}

test "not even a free booking goes if the fees of all of them are a cent too much" {
  to_go = [booked(0, 9, 640), booked(1, 3, 0), booked(3, 4, 40)]
  expect Budget(679.99, names).next_step(to_go) == :stop(680)
  expect Budget(680, names).next_step(to_go) == :cancel(to_go[1])
}

test "a cancellation counts for what it was charged, which only matters if more have to go" {
  var budget = Budget(40, names)
  budget.record(booked(3, 4, 15), 41)
  expect budget.next_step([booked(1, 3, 25)]) == :stop(66)
  expect budget.next_step([]) is none
}
