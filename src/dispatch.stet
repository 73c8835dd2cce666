// Makes the calls about reservations, and keeps the memory in step with them.
//
// Every one goes through `send`. Two kinds have to be saved first, since the next run couldn't
// otherwise know of them: a request for a hold, and the cancellation of an earlier run's booking.
import ./calls { Booked, Call, Reply }
import ./instants { Instant }
import ./memory { Memory, Unusable }
import ./providers { Provider }

// Makes any of an event's own calls. If it fails, nothing was sent.
pub fn ask(event: Size, provider: Provider, call: Call) -> Reply fails Unusable {
  // Whenever the run dies, the next one knows where each of its holds may be.
  claim before Provider.ask(asked, sent, _) {
    identical(asked, provider)
      and sent == call
      and if call is :hold(reference, _) {
        Memory.add(event, reference) called
          and after Memory.add returned _ { memory.save returned _ }
      }
  }

  claim Provider.ask.calls.size == if succeeds { 1 } else { 0 }
  claim if succeeds { last Provider.ask returned reply and reply == result }

  if call is :hold(reference, _) {
    Memory.add(event, reference)
    memory.save()
  }

  send(event, provider, call)
}

// Cancels a booking that an earlier run may have ended with. If it fails, nothing was sent. Nor is
// anything if `may_send` says no after the save, and it then returns none.
pub fn cancel(
  booked: Booked,
  provider: Provider,
  deadline: Instant,
  may_send: fn() -> Bool,
) -> Reply? fails Unusable {
  // Whenever the run dies, the next one asks for the fee, and doesn't take it for the user's doing.
  claim before Provider.ask(asked, sent, by) {
    identical(asked, provider)
      and by == deadline
      and sent == :cancel(booked.reservation)
      and Memory.mark_as_in_doubt(booked.event, booked.reservation.reference) called
      and after Memory.mark_as_in_doubt returned _ { memory.save returned _ }
  }

  claim Provider.ask.calls.size == if succeeds and result is not none { 1 } else { 0 }
  claim if succeeds and result is some(answer) {
    last Provider.ask returned reply and reply == answer
  }

  claim before send(event, _, _, _) { event == booked.event }

  Memory.mark_as_in_doubt(booked.event, booked.reservation.reference)
  memory.save()
  if not may_send() { return none }

  send(booked.event, provider, :cancel(booked.reservation), deadline)
}

// Releases a reference that's already remembered.
pub fn release(event: Size, provider: Provider, reference: Str) -> Reply {
  send(event, provider, :release(reference))
}

fn send(event: Size, provider: Provider, call: Call, deadline: Instant? = none) -> Reply {
  // One that cost a fee is kept until the user has been told, and a request until it's released.
  claim before Memory.forget(at, forgotten) {
    at == event
      and forgotten == call.reference()
      and call is not :hold(_, _)
      and last Provider.ask returned :closed(fee)
      and fee == 0
  }

  reply = provider.ask(call, deadline)
  if reply == :closed(0) and call is not :hold(_, _) { Memory.forget(event, call.reference()) }
  reply
}
