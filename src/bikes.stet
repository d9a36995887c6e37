// Receives the bikes' datagrams, and confirms each one once it's safely on disk.
//
// A sender's address can be forged. So a datagram that isn't properly signed gets no reply, and a
// reply is always shorter than what it answers.
import codec
import error
import net
import tasks
import server/rules
import server/saved_state
import ./datagrams { Envelope }
import ./rejection { Rejection }
import ./state { database, State }

// While this many are waiting for the disk, others are dropped, and their bikes send them again.
const max_unsaved_datagrams = 2_000

data Arrival { sender: net.Peer, envelope: Envelope }

// Returns when it's canceled, or if the socket fails.
pub fn serve(socket: net.Socket) {
  tasks.workers<Arrival>(
    max_tasks: max_unsaved_datagrams,
    limits: tasks.request_limits,
    () => next_signed_datagram(socket),
    arrival => answer(socket, arrival),
  )
}

fn answer(socket: net.Socket, arrival: Arrival) {
  claim before Udp.reply(_, _, reply) {
    any save(envelope) returned status { reply == reply_to(envelope, status).bytes }
  }

  _ = Udp.reply(socket, arrival.sender, reply_to(arrival.envelope, save(arrival.envelope)))
}

fn reply_to(envelope: Envelope, status: Str) -> Text { "{codec.hex(envelope.mac)} {status}\n" }

// The signature is checked here as well as in the change, so that a stranger can't hold up writes.
fn next_signed_datagram(socket: net.Socket) -> tasks.Next<Arrival> {
  claim if result is :ok(arrival) { State.is_from_riders_bike(_, arrival.envelope) returned true }

  var bytes = List<u8>()
  match Udp.receive(socket, edit bytes, datagrams.max_size) {
    :ok(_, sender) => {
      envelope = datagrams.parse_envelope(bytes) else return :not_yet
      if database.state().is_from_riders_bike(envelope) {
        :ok(Arrival { sender, envelope })
      } else {
        :not_yet
      }
    }
    :refused | :timed_out => :not_yet
    :closed | :canceled | :malformed => :done
  }
}

fn save(envelope: Envelope) -> Text {
  // A datagram is only confirmed once the store has committed the change that received it.
  claim (result == "OK") == saved_state.Database.change returned _
  claim if result == "OK" { State.receive(_, envelope) returned _ }

  // The status is one of a few fixed words.
  claim result == "OK" or any reason in Rejection.all { result == "ERR {reason.name}" }

  database.change(rules.no_caller(), (state, _) => state.receive(envelope)) catch e {
    match e {
      Rejection(reason) => return "ERR {reason.name}"
      error.Error(failure) => {
        Log.line("can't save a datagram: {failure}")
        return "ERR down"
      }
    }
  }

  "OK"
}
