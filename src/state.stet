// The stored data, and the rules that every change to it has to follow.
import server/saved_state
import server/store
import ./archive { Saved }
import ./commands { Code, FileId }
import ./incoming { Refusal }
import ./uploads { Uploads }

// A file that's whole, and is in the archive under this digest.
pub data StoredFile { digest: Text }

// Each partner's files are numbered from 1, in the order that they were stored.
pub type FileNumber = Int

pub type State {
  pub readonly files: store.Table<(Code, FileId), StoredFile> = store.Table(),
  pub uploads: Uploads = Uploads(),
  // The receipts that are still owed.
  receipts: store.Table<(Code, FileNumber), FileId> = store.Table(),
}

pub State is store.Tables

pub const database = saved_state.Database<State>.new()

pub State is saved_state.Stored {
  // This runs after every change, and nothing is saved if a rule is broken.
  fn rules(before: State, after: State, edit tx: saved_state.Tx) {
    files_are_fixed = after.files.all_old_rows(before.files, _ => false)
    tx.guard_rule("a stored file is never replaced or forgotten", files_are_fixed)

    receipts_are_true = after.receipts.all_changes(before.receipts, (key, _, receipt) => {
      if receipt is some(id) { after.files.has((key.0, id)) } else { true }
    })

    tx.guard_rule("a receipt is owed only for a stored file", receipts_are_true)
  }
}

// It fails if another session finished the same file first.
pub fn State.add_file(edit self, partner: Code, id: FileId, saved: Saved) fails Refusal {
  if @files.has((partner, id)) { fail Refusal.duplicate }
  @files.insert((partner, id), StoredFile { digest: saved.digest })
  @uploads.forget(partner, id)
  @receipts.insert((partner, @files.count_under(partner)), id)
}

// ## What's owed

pub fn State.next_receipt(self, partner: Code) -> (FileNumber, FileId)? {
  var owed = @receipts.all().under(partner)
  row = try owed.next()
  (row.key().1, row.value())
}

pub fn State.settle_receipt(edit self, partner: Code, number: FileNumber) {
  @receipts.remove((partner, number))
}
