import ./calls { Reservation }

const window = Span { first: 20_909, last: 20_919 }  // 2027-04-01 to 2027-04-11

fn airline() -> Provider {
  events: List<journeys.Event> = [journeys.Event { name: "flight", source: :already_booked(0) }]
  journey = Journey { name: "biscuit", currency: "EUR", events, requirements: [] }
  Provider(web.site("https://air.example/pets"), journey, 0)
}

fn reply_to(call: Call, body: Str) -> Reply {
  with Http = web.FakeHttp { replies: [web.reply(200, body)] } { airline().ask(call) }
}

const terms = `"date": "2027-04-02", "refundable": false, "cancellation_fee": 640.5`
const flight = Offer { date: 20_910, is_refundable: false, cancellation_fee: 640.50 }

test "each state is read" {
  call = Call.hold("r", window)
  expect reply_to(call, `{"status": "held", "seconds_left": 600, ` + terms + "}")
    == :held(flight, 10m)
  expect reply_to(call, `{"status": "booked", ` + terms + "}") == :booked(flight)
  expect reply_to(call, `{"status": "unavailable"}`) == :unavailable
  expect reply_to(call, `{"status": "closed", "fee_charged": 25}`) == :closed(25)
}

test "an answer that leaves out a term, or makes no sense, is no answer" {
  body = each(
    "<html>",
    `{"status": "booked", "date": "2027-04-02", "cancellation_fee": 0}`,
    `{"status": "closed"}`,
    `{"status": "closed", "fee_charged": -1}`,
  )
  expect reply_to(:release("r"), body) is :no_answer(_)
}

test "a confirmation is sent again after an error" {
  booked = web.reply(200, `{"status": "booked", ` + terms + "}")
  var http = web.FakeHttp { replies: [web.reply(500), booked] }
  with Http = edit http {
    expect airline().ask(:confirm(Reservation { reference: "r", offer: flight })) == :booked(flight)
  }

  expect http.sent.size == 2
}
