// What a run has to have before it calls any provider: its journey and its file to itself, a check
// that the journey hasn't been renamed, and the journey's memory.
import io
import ./journeys { Journey }
import ./memory { Ledger, Unusable }
import ./renames { TakenFile }
import ./state_folder { StateFolder }
import ./turns { Turn }

// Its locks last for as long as it's kept. It has no `file` if the journey was piped.
pub data Session { turn: Turn, file: TakenFile?, ledger: Ledger }

pub type Refusal =
  | journey_in_use
  | file_in_use
  | renamed(old_name: Text)
  | cannot_lock(reason: LogLine)
  | cannot_remember(Unusable)

pub fn begin(path: Path, journey: Journey) -> Session fails Refusal {
  claim if succeeds {
    identical(result.ledger.recalled.journey, journey)
      and (any memory.recall(_, of, _) returned ledger {
        identical(of, journey) and identical(ledger.recalled, result.ledger.recalled)
      })
      and any turns.begin(_, name) returned turn {
        name == journey.name and turn.may_have_earlier_calls == result.turn.may_have_earlier_calls
      }
  }

  // The file is checked for a new name, and is then remembered.
  claim before memory.recall(_, _, run_from) {
    any renames.take_file(_, checked, name) returned taken {
      checked.bytes == path.bytes and name == journey.name and taken?.full_path == run_from
    }
  }

  (folder, turn) = take_turn(journey.name)
  (file, ledger) = {
    taken = renames.take_file(folder, path, journey.name)
    remembered = memory.recall(folder.memory_file(journey.name), journey, taken?.full_path)
    (taken, remembered)
  } catch e {
    turn.give_back()
    fail match e {
      renames.Refusal(:renamed(old_name)) => Refusal.renamed(old_name)
      renames.Refusal(:busy) => Refusal.file_in_use
      Unusable(problem) => Refusal.cannot_remember(problem)
    }
  }

  Session { turn, file, ledger }
}

// Two runs at once would release each other's holds.
fn take_turn(journey: Str) -> (StateFolder, Turn) fails Refusal {
  {
    folder = state_folder.open()
    turn = turns.begin(folder, journey)
    (folder, turn)
  } catch e {
    if e is io.Error(error) and error.reason is :busy { fail Refusal.journey_in_use }
    fail Refusal.cannot_lock("{e}")
  }
}
