// These tests run the real main on a simulated network, disk and clock.
import server/scenarios { power_loss, start, write_bytes }

with scenarios

const token = "0123456789abcdef0123456789abcdef"

fn with_server(scenario: fn()) {
  scenarios.run(main, settings: ["COACH_TOKENS=coach:{token}", "--coach", "127.0.0.1:8090"], () => {
    log_in()
    scenario()
  })
}

// Sends a line on the named connection, which stays open. Returns the reply, or "" if none came.
fn send(connection: Str, line: Str) -> Text {
  write_bytes(connection, "{line}\n", 10s).bytes().utf8_lossy().trim_end()
}

fn coach(line: Str) -> Text { send("coach", line) }

fn log_in() { expect coach("AUTH {token}") == "OK 0" }

fn reconnect() {
  scenarios.close("coach")
  log_in()
}

fn cut_power_and_restart() {
  power_loss()
  start([])
  reconnect()
}

// ## The coach's connection

test "nothing runs until the coach has signed in" {
  with_server(() => {
    first_line = each("AUTH wrong", "AUTH", "", "WORKOUTS", "WORKOUT x easy:5m@50")
    reply = write_bytes("stranger", "{first_line}\nWORKOUT x easy:5m@50\n", 1s)
    expect reply.bytes() == "ERR denied\n" and reply.is_closed()
    expect coach("WORKOUTS") == "OK 0"
  })
}

test "a line that isn't a command closes the connection, and a bad argument doesn't" {
  with_server(() => {
    expect coach("WORKOUT Sprints hard:10s@200") == "ERR bad"
    expect coach("\nWORKOUT sprints") == "ERR bad"

    reply = write_bytes("coach", "HELLO\nWORKOUT x easy:5m@50\n", 1s)
    expect reply.bytes() == "ERR unknown\n" and reply.is_closed()
    reconnect()
    expect coach("WORKOUTS") == "OK 0"
    expect coach("x".repeat(9_000)) == "ERR bad"
  })
}

// ## The catalog

test "the coach adds, replaces and retires workouts, and they survive a power failure" {
  with_server(() => {
    expect coach("WORKOUT spin easy:30m@60") == "OK 0"
    expect coach("WORKOUT hills easy:5m@50") == "OK 0"
    expect coach("WORKOUT hills easy:5m@50 hard:90s@120") == "OK 0"
    expect coach("WORKOUTS") == "OK 2\nhills\nspin"
    expect coach("RETIRE spin") == "OK 0"

    cut_power_and_restart()
    expect coach("SHOW hills") == "OK 1\neasy:5m@50 hard:1m30s@120"
    expect coach("SHOW spin") == "ERR missing"
    expect coach("RETIRE spin") == "ERR missing"
  })
}
