// Runs one session, from its greeting to its End Session.
import net
import server/listener { Connection, EndReason }
import ./abort { Abort }
import ./commands
import ./link { PartnerLeft }
import ./sign_in
import ./warehouse { Warehouse }

pub const options: listener.Options = listener.Options {
  idle_timeout: 2m,
  request_read_timeout: 2m,
  shutdown_timeout: 8s,
}

pub fn handle_connection(edit connection: Connection, warehouse: Warehouse) {
  converse(edit connection, warehouse) catch e {
    match e {
      Abort(abort) => {
        Log.line("ended a session with code {abort.code.number}: {abort.detail}")
        link.send(edit connection, :end_session(abort.code.number, abort.detail))
      }
      PartnerLeft(left) => if left.code != 0 {
        Log.line("a caller ended its session with code {left.code}: {left.detail}")
      }
      EndReason(reason) => fail reason
    }
  }
}

fn converse(edit connection: Connection, warehouse: Warehouse) {
  _ = sign_in.sign_in(edit connection, warehouse)
  :change_direction = link.receive(edit connection) else fail link.out_of_turn("CD")

  // A side that's given the turn and has nothing to say ends the session.
  link.send(edit connection, :end_session(abort.EndCode.normal.number, ""))
}

// The listener calls this whenever a connection ends, unless handle_connection returned normally.
pub fn send_goodbye(socket: net.Conn, reason: EndReason) {
  code: abort.EndCode = match reason {
    :full | :too_long => :no_resources
    :idle => :time_out
    :draining => :closing_down
    :stopped(_) | :closed | :aborted => return
  }

  _ = Net.write(socket, link.frame(commands.encode(:end_session(code.number, ""))))
}
