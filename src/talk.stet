// Handles one of the coach's connections, which signs in and then sends a command on each line.
import error
import net
import server/auth_throttle
import server/config
import server/listener
import ./commands
import ./rejection { Rejection }

const max_line_size = 8_192

pub const options: listener.Options = listener.Options {
  idle_timeout: 10m,
  request_read_timeout: 30s,
  shutdown_timeout: 4s,
}

pub fn handle_connection(edit connection: listener.Connection, tokens: config.Tokens) {
  claim before commands.run(_, _) { sign_in(_, tokens) returned true }

  if not sign_in(edit connection, tokens) { return }
  loop {
    line = next_line(edit connection)
    words = line.words().list()
    command = words.first() else continue
    lines = commands.run(command, words[1..]) catch e {
      match e {
        // The client may be speaking another protocol, so its later lines mustn't run as commands.
        Rejection(:unknown) => return connection.send("ERR unknown\n")
        Rejection(reason) => connection.send("ERR {reason.name}\n")
        error.Error(failure) => {
          Log.line("a command failed: {failure}")
          return connection.send("ERR down\n")
        }
      }

      continue
    }

    connection.send("OK {lines.size}\n{lines.map(text => "{text}\n").join("")}")
  }
}

fn sign_in(edit connection: listener.Connection, tokens: config.Tokens) -> Bool {
  claim if succeeds {
    result == auth_throttle.verify_token_text(_, _, tokens) returned :valid(_)
  }

  line = next_line(edit connection)
  outcome: auth_throttle.Outcome<Text> = match line.words().list() {
    ["AUTH", token] => auth_throttle.verify_token_text(connection.socket, token, tokens)
    else => :invalid
  }

  connection.send(match outcome {
    :valid(_) => "OK 0\n"
    :invalid => "ERR denied\n"
    :try_later => "ERR down\n"
  })

  outcome is :valid(_)
}

fn next_line(edit connection: listener.Connection) -> Text {
  connection.mark_idle()  // A shutdown doesn't wait for a connection that is between requests.
  connection.read_line(max_line_size).utf8_lossy()
}

pub fn send_goodbye(socket: net.Conn, reason: listener.EndReason) {
  match reason {
    :full => _ = Net.write(socket, "ERR down\n")
    :too_long => _ = Net.write(socket, "ERR bad\n")
    :draining | :idle | :stopped(_) | :closed | :aborted => {}
  }
}
