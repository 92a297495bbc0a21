// The stored data, and the rules that every change to it has to follow.
import server/saved_state
import server/store
import ./archive { Saved }
import ./commands { Code, FileId }
import ./incoming { Refusal }

// A file that's whole, and is in the archive under this digest.
pub data StoredFile { digest: Text }

pub type State { pub readonly files: store.Table<(Code, FileId), StoredFile> = store.Table() }

pub State is store.Tables

pub const database = saved_state.Database<State>.new()

pub State is saved_state.Stored {
  // This runs after every change, and nothing is saved if a rule is broken.
  fn rules(before: State, after: State, edit tx: saved_state.Tx) {
    files_are_fixed = after.files.all_old_rows(before.files, _ => false)
    tx.guard_rule("a stored file is never replaced or forgotten", files_are_fixed)
  }
}

// It fails if another session finished the same file first.
pub fn State.add_file(edit self, partner: Code, id: FileId, saved: Saved) fails Refusal {
  if @files.has((partner, id)) { fail Refusal.duplicate }
  @files.insert((partner, id), StoredFile { digest: saved.digest })
}
