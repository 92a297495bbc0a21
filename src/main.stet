// dock-notices --listen HOST:PORT --config FILE
//
// An OFTP2 server that takes suppliers' shipping notices, and answers each with a dock slot.
import cli
import net
import settings
import system
import tasks
import server/listener
import ./session
import ./warehouse { Warehouse }

data Options is cli.Cli {
  listen: net.Address,  // where suppliers connect
  config: cli.File,     // the warehouse's partners and docks, as JSON
}

fn serve(address: net.Address, warehouse: Warehouse) {
  has_listened = listener.serve(
    address.host,
    address.port,
    session.options,
    port => Console.line("listening on {address.line_with_port(port)}"),
    connection => session.handle_connection(edit connection, warehouse),
    session.send_goodbye,
  )
  if not has_listened { tasks.quit(1) }
}

// The exit code is 2 for a bad option or config, and 1 for any other failure.
fn main() {
  system.private_file_modes()  // so that this machine's other users can't read what it saves
  options = cli.read<Options>("dock-notices")
  warehouse = settings.json_file<Warehouse>(options.config.path())
  serve(options.listen, warehouse)
}
