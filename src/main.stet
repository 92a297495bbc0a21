// dock-notices --listen HOST:PORT --config FILE --data FOLDER
//
// An OFTP2 server that takes suppliers' shipping notices, and answers each with a dock slot.
import cli
import io
import net
import settings
import system
import tasks
import server/listener
import server/rules
import server/saved_state
import server/store
import ./archive
import ./bookings { Bookings }
import ./ending
import ./log_allowance { Allowance, Tally }
import ./places { Places, Register }
import ./receiving
import ./sending
import ./session
import ./site { Site }
import ./state { database, State }
import ./uploads { Uploads }
import ./warehouse { Warehouse }

// Nothing else books or frees a slot, strikes off what's owed, or changes the store. Each of these
// has claims of its own.
claim never uses Bookings.book except [State.accept]
claim never uses Bookings.apply_notice except [State.accept]
claim never uses Bookings.cancel except [State.accept]
claim never uses Bookings.free_slot except [State.accept]
claim never uses sending.settle_receipt except [sending.send_receipts]
claim never uses sending.settle_reply except [sending.take_turn, sending.take_receipt]
claim never uses sending.take_receipt except [session.listen]
claim never uses State.settle_receipt except [sending.settle_receipt]
claim never uses State.settle_reply except [sending.settle_reply]
claim never uses sending.count_offer except [sending.take_turn]
claim never uses sending.retire_reply except [sending.take_turn]
claim never uses State.count_offer except [sending.count_offer]
claim never uses State.retire_reply except [sending.retire_reply]
claim never uses State.strike_off_reply except [State.settle_reply, State.retire_reply]

claim never uses saved_state.Database.change except [
  fit_uploads_in_memory,
  receiving.receive_file,
  sending.count_offer,
  sending.retire_reply,
  sending.settle_receipt,
  sending.settle_reply,
]

// A store is only opened, which may make a new one, if there is one or no file has been received.
claim before saved_state.Database.open_in(_, folder, _) {
  has_store(folder) returned true or archive.has_files returned false
}

data Options is cli.Cli {
  listen: net.Address,  // where suppliers connect
  config: cli.File,     // the warehouse's partners and docks, as JSON
  data: cli.File,       // the folder for all that the server saves
}

// The library makes a new store just if both of its journals are missing or empty. With one, it
// either has all the data or exits with 4 itself.
fn has_store(folder: Path) -> Bool {
  (io.stat("{folder}/state.0")?.size else 0) > 0 or (io.stat("{folder}/state.1")?.size else 0) > 0
}

// A new store would give out the slots that those files were promised.
fn check_store(folder: Path, notices: Path) {
  if has_store(folder) or not archive.has_files(notices) { return }
  Log.line("error: the store is missing from {folder}, though {notices} has received files")
  Log.line("put back its state.* files, or see \"If the store is lost\" in README.md")
  tasks.quit(4)
}

fn check_docks(warehouse: Warehouse) {
  slot = database.state().bookings.stranded_slot(warehouse, Clock.now()) else return
  Log.line("error: a truck is due at dock {slot.dock}, which isn't in the config")
  Log.line("to close a dock, keep its name and give it no hours until its trucks have come")
  tasks.quit(2)
}

// The memory limit may be lower than when the blocks were kept, and a store that's too full refuses
// to begin a file.
fn fit_uploads_in_memory() {
  claim never uses store.Table.remove except [Uploads.forget, saved_state.Store]
  claim never uses store.Table.remove_range except [Uploads.forget, saved_state.Store]
  claim never uses store.Table.clear except [saved_state.Store]

  while database.state().uploads.is_over(uploads.room()) {
    database.change(rules.no_caller(), (state, _) => state.uploads.forget_oldest())
  }
}

fn serve(address: net.Address, site: Site) {
  has_listened = listener.serve(
    address.host,
    address.port,
    session.options,
    port => Console.line("listening on {address.line_with_port(port)}"),
    connection => session.handle_connection(edit connection, site),
    ending.send_goodbye,
  )
  if not has_listened { tasks.quit(1) }
}

// The exit code is 2 for a bad option or config, 3 if the data is in use, 4 if it's damaged or
// its store is missing, and 1 for any other failure.
fn main() {
  system.private_file_modes()  // so that this machine's other users can't read what it saves
  options = cli.read<Options>("dock-notices")
  warehouse = settings.json_file<Warehouse>(options.config.path())
  folder = options.data.path()
  notices: Path = "{folder}/notices"
  check_store(folder, notices)
  with saved_state.Store = database.open_in(folder), Places = Register(), Allowance = Tally() {
    check_docks(warehouse)
    site = Site { warehouse, archive: archive.open(notices) }
    fit_uploads_in_memory()
    database.upkeep().run(() => serve(options.listen, site))
  }
}
