import ./calls { Reservation }

const window = Span { first: 20_909, last: 20_919 }  // 2027-04-01 to 2027-04-11

fn airline() -> Provider {
  journey = Journey { name: "biscuit", currency: "EUR", events: [], requirements: [] }
  Provider(web.site("https://air.example/pets"), journey, "flight")
}

fn reply_to(call: Call, body: Str) -> Reply {
  with Http = web.FakeHttp { replies: [web.reply(200, body)] } { airline().ask(call) }
}

const terms = `"date": "2027-04-02", "refundable": false, "cancellation_fee": 640.5`
const flight = Offer { date: 20_910, is_refundable: false, cancellation_fee: 640.50 }

test "each state is read" {
  call = Call.hold("r", window)
  expect reply_to(call, `{"status": "held", "seconds_left": 600, ` + terms + "}")
    == :held(flight, 10m)
  expect reply_to(call, `{"status": "booked", ` + terms + "}") == :booked(flight)
  expect reply_to(call, `{"status": "unavailable"}`) == :unavailable
  expect reply_to(call, `{"status": "closed", "fee_charged": 25}`) == :closed(25)
}

test "an answer that leaves out a term, or makes no sense, is no answer" {
  body = each(
    "<html>",
    `{"status": "booked", "date": "2027-04-02", "cancellation_fee": 0}`,
    `{"status": "closed"}`,
    `{"status": "closed", "fee_charged": -1}`,
  )
  expect reply_to(:release("r"), body) is :no_answer(_)
}

test "a confirmation is sent again after an error" {
  booked = web.reply(200, `{"status": "booked", ` + terms + "}")
  var http = web.FakeHttp { replies: [web.reply(500), booked] }
  with Http = edit http {
    expect airline().ask(:confirm(Reservation { reference: "r", offer: flight })) == :booked(flight)
  }

  expect http.sent.size == 2
}

// ## Replies that are lost or break off

type Kind = hold | confirm | release | cancel | cancel_by_deadline | list

// Makes one call against these replies, and returns whether it had its answer, and its tries.
fn try_with(kind: Kind, failures: [web.SendResult]) -> (Bool, Int) {
  whole =
    web.reply(200, if kind is :list { "[]" } else { `{"status": "closed", "fee_charged": 25}` })
  var http = web.FakeHttp { replies: failures + [whole] }
  booking = Reservation { reference: "r", offer: flight }
  is_answered = with Http = edit http {
    match kind {
      :hold => airline().ask(:hold("r", window)) == :closed(25)
      :confirm => airline().ask(:confirm(booking)) == :closed(25)
      :release => airline().ask(:release("r")) == :closed(25)
      :cancel => airline().ask(:cancel(booking)) == :closed(25)
      :cancel_by_deadline =>
        airline().ask(:cancel(booking), instants.now().plus(30s)) == :closed(25)
      :list => airline().list().is_empty() catch _ { false }
    }
  }

  (is_answered, http.sent.size)
}

fn lost_or_broken() -> web.SendResult {
  match each(0..5) {
    0 => each(web.SendResult.timed_out, :lost(:no_response), :lost(:bad_headers))
    1 => :truncated(200, each(web.Truncation.bad_headers, :bad_framing, :unmarked_end, :timed_out))
    2 => :truncated(each(200, 201, 404, 429, 500, 503), :ended_early)

    // With no length, only the JSON can show that the connection closed too soon.
    3 => :response(web.Response {
      status: 200,
      maybe_truncated: true,
      body: copy each("", `{"sta`).bytes,
    })
    else => :response(web.Response { status: 200, truncated: true, upload_incomplete: true })
  }
}

test "every kind of call gets four tries, however its replies are lost or break off" {
  kind = each(Kind.all)
  failure = lost_or_broken()
  for count in 0..=4 {
    expect try_with(kind, List.filled(count, failure)) == (count < 4, min(count + 1, 4))
  }
}

test "a whole reply is taken as it is, even if it gave no length" {
  body = copy `{"status": "unavailable"}`.bytes
  unmarked = web.SendResult.response(web.Response { status: 200, maybe_truncated: true, body })
  expect try_with(each(Kind.all), [each(unmarked, web.reply(404), web.reply(200, "<html>"))])
    == (false, 1)
}
