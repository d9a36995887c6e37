// These tests run the real main on a simulated network, disk and clock.
import server/scenarios { power_loss, start, write_bytes }

with scenarios

const token = "0123456789abcdef0123456789abcdef"

fn with_server(scenario: fn()) {
  scenarios.run(main, settings: ["COACH_TOKENS=coach:{token}", "--coach", "127.0.0.1:8090"], () => {
    log_in()
    scenario()
  })
}

// Sends a line on the named connection, which stays open. Returns the reply, or "" if none came.
fn send(connection: Str, line: Str) -> Text {
  write_bytes(connection, "{line}\n", 10s).bytes().utf8_lossy().trim_end()
}

fn coach(line: Str) -> Text { send("coach", line) }

fn log_in() { expect coach("AUTH {token}") == "OK 0" }

fn reconnect() {
  scenarios.close("coach")
  log_in()
}

fn cut_power_and_restart() {
  power_loss()
  start([])
  reconnect()
}

// ## The coach's connection

test "nothing runs until the coach has signed in" {
  with_server(() => {
    first_line = each("AUTH wrong", "AUTH", "", "WORKOUTS", "WORKOUT x easy:5m@50")
    reply = write_bytes("stranger", "{first_line}\nWORKOUT x easy:5m@50\n", 1s)
    expect reply.bytes() == "ERR denied\n" and reply.is_closed()
    expect coach("WORKOUTS") == "OK 0"
  })
}

test "a line that isn't a command closes the connection, and a bad argument doesn't" {
  with_server(() => {
    expect coach("WORKOUT Sprints hard:10s@200") == "ERR bad"
    expect coach("\nWORKOUT sprints") == "ERR bad"

    reply = write_bytes("coach", "HELLO\nWORKOUT x easy:5m@50\n", 1s)
    expect reply.bytes() == "ERR unknown\n" and reply.is_closed()
    reconnect()
    expect coach("WORKOUTS") == "OK 0"
    expect coach("x".repeat(9_000)) == "ERR bad"
  })
}

// ## The catalog

test "the coach adds, replaces and retires workouts, and they survive a power failure" {
  with_server(() => {
    expect coach("WORKOUT spin easy:30m@60") == "OK 0"
    expect coach("WORKOUT hills easy:5m@50") == "OK 0"
    expect coach("WORKOUT hills easy:5m@50 hard:90s@120") == "OK 0"
    expect coach("WORKOUTS") == "OK 2\nhills\nspin"
    expect coach("RETIRE spin") == "OK 0"

    cut_power_and_restart()
    expect coach("SHOW hills") == "OK 1\neasy:5m@50 hard:1m30s@120"
    expect coach("SHOW spin") == "ERR missing"
    expect coach("RETIRE spin") == "ERR missing"
  })
}

// ## Riders and their plans

test "a rider's fitness settings are kept by day, and can be corrected" {
  with_server(() => {
    expect coach("FITNESS ann 2027-01-01 200") == "ERR missing"
    expect coach("RIDER ann") == "OK 0"
    expect coach("RIDER ann") == "ERR exists"
    expect coach("RIDER anna") == "OK 0"
    expect coach("RIDERS") == "OK 2\nann\nanna"

    for setting in ["2027-03-01 220", "2027-01-01 20", "2027-01-01 200", "2072-01-01 210"] {
      expect coach("FITNESS ann {setting}") == "OK 0"
    }

    for setting in ["2027-02-30 200", "2027-02-01 19", "2027-02-01 1001", "2027-02-01"] {
      expect coach("FITNESS ann {setting}") == "ERR bad"
    }

    expect coach("UNSET ann 2072-01-01") == "OK 0"
    expect coach("UNSET ann 2072-01-01") == "ERR missing"
    expect coach("HISTORY ann") == "OK 2\n2027-01-01 200W\n2027-03-01 220W"
    expect coach("HISTORY anna") == "OK 0"
  })
}

test "an assignment keeps the workout as it was when it was assigned" {
  with_server(() => {
    expect coach("RIDER ann") == "OK 0"
    expect coach("ASSIGN ann 2027-01-07 spin") == "ERR missing"
    expect coach("WORKOUT spin easy:30m@60") == "OK 0"
    expect coach("ASSIGN bo 2027-01-07 spin") == "ERR missing"
    expect coach("ASSIGN ann 2027-01-07 spin") == "OK 0"
    expect coach("WORKOUT spin easy:45m@60") == "OK 0"
    expect coach("ASSIGN ann 2027-01-08 spin") == "OK 0"
    expect coach("RETIRE spin") == "OK 0"

    cut_power_and_restart()
    expect coach("PLAN ann 2027-01-07") == "OK 1\nspin easy:30m@60"
    expect coach("PLAN ann 2027-01-08") == "OK 1\nspin easy:45m@60"
    expect coach("UNASSIGN ann 2027-01-08") == "OK 0"
    expect coach("PLAN ann 2027-01-08") == "ERR missing"
  })
}
