// Keeps a journey that's renamed in its file from being booked again under its new name.
//
// A journey's memory has the file that it was last run from. To find that memory once the name has
// changed, each file has a note of the journey that it was last run as.
import io
import ./memory { Unusable }
import ./state_folder { StateFolder }

// While this is kept, no other run can use the file under any name.
pub type TakenFile { pub readonly full_path: Text, lock: io.Lock }

pub type Refusal = renamed(old_name: Text) | busy

// Notes that this file is being run as this journey. Returns none if it's piped.
pub fn take_file(folder: StateFolder, file: Path, journey: Str) -> TakenFile?
    fails Refusal | Unusable {
  {
    full_path = try full_path_of(file)

    // A run that's going under the old name may have yet to ask for anything.
    lock_file = folder.file_lock(full_path)
    lock = io.lock(lock_file, wait: 0s) catch io.Error { reason: :busy, .. } {
      refuse_if_renamed(folder, full_path, journey)
      fail Refusal.busy
    }

    refuse_if_renamed(folder, full_path, journey)
    io.save_private(folder.name_note(full_path), journey)
    TakenFile { full_path, lock }
  } catch io.Error(error) {
    fail Unusable { reason: "{error}" }
  }
}

fn full_path_of(file: Path) -> Text? {
  if io.stat(file)?.kind is not some(:file) { return none }

  // A shell's here-document can be a file that has no name.
  io.real_path(file) catch io.Error { reason: :missing, .. } { none }
}

fn refuse_if_renamed(folder: StateFolder, full_path: Str, journey: Str) {
  old_name = io.read_text(folder.name_note(full_path)) catch io.Error { reason: :missing, .. } {
    return
  }

  if old_name != journey and memory.is_tied_to(folder.memory_file(old_name), full_path) {
    fail Refusal.renamed(old_name)
  }
}
