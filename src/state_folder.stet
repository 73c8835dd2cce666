// The folder that's kept between runs, and the name of each file in it.
import codec
import io
import settings
import sha256

pub type StateFolder { path: Path }

// Makes the folder if it's missing.
pub fn open() -> StateFolder {
  path = settings.path("XDG_STATE_HOME/petjourney")
    else settings.path("HOME/.local/state/petjourney")
    else fail settings.invalid("HOME", "it isn't set")
  io.make_private_folders(path)
  StateFolder { path }
}

// These go by the journey's name, as providers do, so they also cover a copy of its file.
pub fn StateFolder.journey_lock(self, journey: Str) -> Path { @file(journey, "lock") }

pub fn StateFolder.unsettled_mark(self, journey: Str) -> Path { @file(journey, "unsettled") }

pub fn StateFolder.memory_file(self, journey: Str) -> Path { @file(journey, "json") }

// These go by the full path of a journey file, whatever journey it names.
pub fn StateFolder.file_lock(self, full_path: Str) -> Path { @file(full_path, "file-lock") }

pub fn StateFolder.name_note(self, full_path: Str) -> Path { @file(full_path, "name") }

// The key can be any text.
fn StateFolder.file(self, key: Str, extension: Str) -> Path {
  "{@path}/{codec.hex(sha256.sha256(key))}.{extension}"
}
