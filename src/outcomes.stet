// How a run ended, and all that the user has to be told of it.
import ./calls { Booked, Fee, Money }
import ./schedule { Day }
import ./search { Conflict }

pub data Outcome {
  ending: Ending,
  bookings: List<Booked>,       // those that stand at their providers
  unsettled: List<List<Text>>,  // for each event, the references that may still be held or booked
  unlisted: List<Size> = [],    // events whose provider couldn't say what earlier runs had left
  canceled: List<Booked> = [],  // by a run that has a budget
  charges: List<Charge>,
}

// Whether every call is known to have ended.
pub fn Outcome.is_settled(self) -> Bool { @unsettled.all(left => left.is_empty()) }

pub type Ending =
  | confirmed(dates: List<Day>)
  | called_off  // the plan had no events, and every booking has gone
  | halted(Halt)

// Why the plan was abandoned.
pub type Halt =
  | conflict(Conflict)
  | interrupted
  | provider_failed(event: Size, reason: Text)
  | save_failed(reason: Text)
  | over_allowance(Quote)
  // The file no longer fits what earlier runs did.
  | file_changed(strays: List<Size>, has_other_currency: Bool)

// What a run would have gone on to do, and what all its cancellations would then have cost.
pub data Quote { total: Money, allowance: Money, to_cancel: List<Booked>, to_book: List<Booked> }

pub data Charge { event: Size, reference: Text, fee: Fee }
