// matcher --coach HOST:PORT --bikes HOST:PORT [--data DIR]
//
// Aligns what riders did with their coach's planned intervals. README.md has the protocols.
import cli
import net
import system
import tasks
import server/config
import server/listener
import server/saved_state
import server/saved_state_disk
import ./bikes
import ./commands
import ./report
import ./rest_clock
import ./state { database }
import ./talk

data Options is cli.Cli {
  coach: net.Address,  // where the coach connects, over TCP
  bikes: net.Address,  // where the bikes send their readings, over UDP
  data: cli.File?,     // the folder that holds everything saved (data by default)
}

// Commands only run for a coach who has signed in, and a bike only gets its datagram's status.
claim never uses commands.run except [talk.handle_connection]
claim never uses Udp.reply except [bikes.answer]
claim never uses Udp.send

// There are two kinds of change, and only a signed datagram's touches a ride.
claim never uses saved_state.Database.change except [commands.change, bikes.save]

// Only an interval's line in a report goes by the clock, so no fade or log does.
claim never uses rest_clock.judge except [report.line_text]

fn serve(options: Options, tokens: config.Tokens) {
  // Nothing else looks at what's saved, so nothing that a stranger is sent over TCP depends on it.
  claim never uses saved_state.Store except [commands.run, bikes.next_signed_datagram, bikes.save]

  socket = net.listen_udp(options.bikes.host, options.bikes.port)
  has_listened = listener.serve(
    options.coach.host,
    options.coach.port,
    talk.options,
    port => Console.line("listening on {options.coach.line_with_port(port)}"),
    connection => talk.handle_connection(edit connection, tokens),
    talk.send_goodbye,
    background: () => {
      bikes.serve(socket)
      if not tasks.is_canceled() {
        Log.line("the bikes' socket failed")
        tasks.quit(1)
      }
    },
  )
  if not has_listened { tasks.quit(1) }
}

// The exit code is 2 for a bad setting, 3 if the data is in use, 4 if it's damaged, and 1 for any
// other failure.
fn main() {
  system.private_file_modes()  // so that this machine's other users can't read what it saves
  options = cli.read<Options>("matcher")
  tokens = config.tokens_from_env("COACH_TOKENS")
  data: Path = options.data?.path() else "data"
  with saved_state.Store = saved_state_disk.open_in(database, data) {
    database.upkeep().run(() => serve(options, tokens))
  }
}
