// Ends a session: decides what the log says about it, and what the caller is told.
import addr
import net
import server/listener { Connection, EndReason }
import ./abort { Abort, EndCode }
import ./commands { Code, Command }
import ./link
import ./log_allowance
import ./warehouse { Warehouse }

// Why a sign-in is refused. The log gives the summary, and the caller is told the code and the
// detail.
pub table Denial | summary: LogLine           | code: EndCode    | detail: Str {
  unknown_code   | "unknown code"             | :unknown_partner | "that code isn't known here"
  wrong_password | "wrong password"           | :wrong_password  | "that isn't the password"
  out_of_tries   | "too many wrong passwords" | :no_resources    | "too many wrong passwords"
  no_place       | "too many sessions"        | :no_resources    | "too many sessions"
}

pub type Ending =
  | normal
  | denied(Denial, given_code: Code?)
  | aborted(Abort)
  | caller_left(code: Int, text: Text?)
  | cant_save(cause: LogLine)

// The only failure of a sign-in, apart from its connection's. It's logged, so it holds nothing that
// the caller sent but a code.
pub data NotSignedIn { ending: Ending, address: addr.Addr? }
  where ending is not :caller_left(_, some(_))

// A caller may have sent a password in place of its code, and then that's left out too.
pub fn Denial.ending_for(self, code: Code, warehouse: Warehouse) -> Ending {
  is_secret = self is :unknown_code and warehouse.has_password_in(code)
  :denied(self, if is_secret { none } else { code })
}

pub fn end_with_partner(edit connection: Connection, ending: Ending) {
  if ending.entry_for_log(from: "") is some(line) { Log.line(line) }
  if ending.goodbye() is some(command) { link.send(edit connection, command) }
}

// A stranger's line gives its address, and is only written if the allowance has room for it.
pub fn end_with_stranger(edit connection: Connection, stranger: NotSignedIn) {
  source = if stranger.address is some(known) { "{known}" } else { "an unknown address" }
  if stranger.ending.entry_for_log(from: " from {source}") is some(line) { log_allowance.log(line) }
  if stranger.ending.goodbye() is some(command) { link.send(edit connection, command) }
}

// What the log says, unless either side ended the session normally.
fn Ending.entry_for_log(self, from: LogLine) -> LogLine? {
  match self {
    :normal | :caller_left(0, _) => none
    :denied(denial, given_code) => {
      name: LogLine = if given_code is some(code) {
        "as {code}"
      } else {
        "as (a code with a password in it)"
      }

      "refused a sign-in {name}{from}: {denial.summary}"
    }
    :aborted(abort) => "ended a session with code {abort.code.number}{from}: {abort.detail}"
    :caller_left(code, text) => {
      said: LogLine = if text is some(words) { ": {words}" } else { "" }
      "a caller ended its session with code {code}{from}{said}"
    }
    :cant_save(cause) => "can't save: {cause}"
  }
}

// The End Session that the caller is sent, unless it has left.
fn Ending.goodbye(self) -> Command? {
  match self {
    :normal => end_session(:normal)
    :denied(denial, _) => end_session(denial.code, denial.detail)
    :aborted(abort) => end_session(abort.code, abort.detail)
    :caller_left(_, _) => none

    // A write that failed may still have been saved, so the partner gets neither a yes nor a no. It
    // finds out by offering the file again.
    :cant_save(_) => end_session(:no_resources, "can't save, try later")
  }
}

fn end_session(code: EndCode, detail: Str = "") -> Command { :end_session(code.number, detail) }

// The listener calls this whenever a connection ends, unless its handler returned normally.
pub fn send_goodbye(socket: net.Conn, reason: EndReason) {
  code: EndCode = match reason {
    :full | :too_long => :no_resources
    :idle => :time_out
    :draining => :closing_down
    :stopped(_) | :closed | :aborted => return
  }

  _ = Net.write(socket, link.frame(commands.encode(end_session(code))))
}
