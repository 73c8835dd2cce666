// Runs of a journey take turns, and each learns whether the last may have left calls on their way.
import io
import ./state_folder { StateFolder }

pub type Turn {
  lock: io.Lock,
  mark: Path,  // a file that's there from the start of a run until all its calls are settled
  pub readonly may_have_earlier_calls: Bool,
}

pub fn begin(folder: StateFolder, journey: Str) -> Turn {
  lock = io.lock(folder.journey_lock(journey), wait: 0s)

  mark = folder.unsettled_mark(journey)
  may_have_earlier_calls = io.exists(mark)
  io.save(mark, "")
  Turn { lock, mark, may_have_earlier_calls }
}

// Tells the next run that no call is on its way. If that fails, it only waits needlessly.
pub fn Turn.mark_as_settled(self) {
  io.remove(@mark) catch _ {}
}

// Leaves the mark as it was found, for a run that has made no call.
pub fn Turn.give_back(self) {
  if not @may_have_earlier_calls {
    io.remove(@mark) catch _ {}
  }
}
