// Runs of a journey take turns, and each learns whether the last may have left calls on their way.
import codec
import io
import settings
import sha256

pub type Turn {
  lock: io.Lock,
  mark: Path,  // a file that's there from the start of a run until all its calls are settled
  folder: Path,
  pub readonly may_have_earlier_calls: Bool,
}

// It goes by the journey's name, as providers do, so it also covers a copy of the file.
pub fn begin(journey: Str) -> Turn {
  folder = settings.path("XDG_STATE_HOME/petjourney")
    else settings.path("HOME/.local/state/petjourney")
    else fail settings.invalid("HOME", "it isn't set")
  io.make_private_folders(folder)
  lock = io.lock(file_in(folder, journey, "lock"), wait: 0s)

  mark = file_in(folder, journey, "unsettled")
  may_have_earlier_calls = io.exists(mark)
  io.save(mark, "")
  Turn { lock, mark, folder, may_have_earlier_calls }
}

fn file_in(folder: Path, key: Str, extension: Str) -> Path {
  "{folder}/{codec.hex(sha256.sha256(key))}.{extension}"
}

// A file that's kept between runs. The key can be any text.
pub fn Turn.state_file(self, key: Str, extension: Str) -> Path { file_in(@folder, key, extension) }

pub fn Turn.memory_file(self, journey: Str) -> Path { @state_file(journey, "json") }

// Tells the next run that no call is on its way. If that fails, it only waits needlessly.
pub fn Turn.mark_as_settled(self) {
  io.remove(@mark) catch _ {}
}

// Leaves the mark as it was found, for a run that has made no call.
pub fn Turn.give_back(self) {
  if not @may_have_earlier_calls {
    io.remove(@mark) catch _ {}
  }
}
