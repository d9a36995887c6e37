// These tests run the real main on a simulated network, disk and clock.
import codec
import random
import sha256
import tasks
import server/scenarios { power_loss, set_disk_fault, start, udp_connect_to, write_bytes }
import ./plans { easy_unders, two }
import ./riding
import ./units

with scenarios

const token = "0123456789abcdef0123456789abcdef"

fn with_server(scenario: fn()) {
  scenarios.run(
    main,
    settings: [
      "COACH_TOKENS=coach:{token}",
      "--coach",
      "127.0.0.1:8090",
      "--bikes",
      "127.0.0.1:8091",
    ],
    () => {
      log_in()
      scenario()
    },
  )
}

// Sends a line on the named connection, which stays open. Returns the reply, or "" if none came.
fn send(connection: Str, line: Str) -> Text {
  write_bytes(connection, "{line}\n", 10s).bytes().utf8_lossy().trim_end()
}

fn coach(line: Str) -> Text { send("coach", line) }

fn log_in() { expect coach("AUTH {token}") == "OK 0" }

fn reconnect() {
  scenarios.close("coach")
  log_in()
}

fn cut_power_and_restart() {
  power_loss()
  start([])
  reconnect()
}

// Runs RIDER or REKEY, and returns the new key.
fn key_from(command: Str) -> Text {
  ["OK 1", key] = coach(command).lines() else panic("the reply has no key")
  key
}

fn signed(key: Str, body: Str) -> Text { "{codec.hex(sha256.hmac(key, body).to_send())} {body}" }

// Returns the reply without its MAC, or "" if none came.
fn send_datagram(socket: Str, datagram: Str) -> Text {
  udp_connect_to(socket, 8091)
  reply = write_bytes(socket, datagram, 3s).bytes().utf8_lossy()
  if reply.is_empty() { return "" }
  expect reply.size < datagram.size
  (mac, status) = reply.trim_end().cut(' ')
  expect mac == datagram.cut(' ').0
  status else panic("the reply has no status")
}

const evening = "2027-01-07T18:00:00"

// Sends a message about Ann's evening ride.
fn bike(key: Str, message: Str, socket: Str = "bike") -> Text {
  send_datagram(socket, signed(key, "ann {evening} {message}"))
}

// ## The coach's connection

test "nothing runs until the coach has signed in" {
  with_server(() => {
    first_line = each("AUTH wrong", "AUTH", "", "WORKOUTS", "WORKOUT x easy:5m@50")
    reply = write_bytes("stranger", "{first_line}\nWORKOUT x easy:5m@50\n", 1s)
    expect reply.bytes() == "ERR denied\n" and reply.is_closed()
    expect coach("WORKOUTS") == "OK 0"
  })
}

test "a line that isn't a command closes the connection, and a bad argument doesn't" {
  with_server(() => {
    expect coach("WORKOUT Sprints hard:10s@200") == "ERR bad"
    expect coach("\nWORKOUT sprints") == "ERR bad"

    reply = write_bytes("coach", "HELLO\nWORKOUT x easy:5m@50\n", 1s)
    expect reply.bytes() == "ERR unknown\n" and reply.is_closed()
    reconnect()
    expect coach("WORKOUTS") == "OK 0"
    expect coach("x".repeat(9_000)) == "ERR bad"
  })
}

// ## The catalog

test "the coach adds, replaces and retires workouts, and they survive a power failure" {
  with_server(() => {
    expect coach("WORKOUT spin easy:30m@60") == "OK 0"
    expect coach("WORKOUT hills easy:5m@50") == "OK 0"
    expect coach("WORKOUT hills easy:5m@50 hard:90s@120") == "OK 0"
    expect coach("WORKOUTS") == "OK 2\nhills\nspin"
    expect coach("RETIRE spin") == "OK 0"

    cut_power_and_restart()
    expect coach("SHOW hills") == "OK 1\neasy:5m@50 hard:1m30s@120"
    expect coach("SHOW spin") == "ERR missing"
    expect coach("RETIRE spin") == "ERR missing"
  })
}

// ## Riders and their plans

test "a rider's fitness settings are kept by day, and can be corrected" {
  with_server(() => {
    expect coach("FITNESS ann 2027-01-01 200") == "ERR missing"
    _ = key_from("RIDER ann")
    expect coach("RIDER ann") == "ERR exists"
    _ = key_from("RIDER anna")
    expect coach("RIDERS") == "OK 2\nann\nanna"

    for setting in ["2027-03-01 220", "2027-01-01 20", "2027-01-01 200", "2072-01-01 210"] {
      expect coach("FITNESS ann {setting}") == "OK 0"
    }

    for setting in ["2027-02-30 200", "2027-02-01 19", "2027-02-01 1001", "2027-02-01"] {
      expect coach("FITNESS ann {setting}") == "ERR bad"
    }

    expect coach("UNSET ann 2072-01-01") == "OK 0"
    expect coach("UNSET ann 2072-01-01") == "ERR missing"
    expect coach("HISTORY ann") == "OK 2\n2027-01-01 200W\n2027-03-01 220W"
    expect coach("HISTORY anna") == "OK 0"
  })
}

test "an assignment keeps the workout as it was when it was assigned" {
  with_server(() => {
    _ = key_from("RIDER ann")
    expect coach("ASSIGN ann 2027-01-07 spin") == "ERR missing"
    expect coach("WORKOUT spin easy:30m@60") == "OK 0"
    expect coach("ASSIGN bo 2027-01-07 spin") == "ERR missing"
    expect coach("ASSIGN ann 2027-01-07 spin") == "OK 0"
    expect coach("WORKOUT spin easy:45m@60") == "OK 0"
    expect coach("ASSIGN ann 2027-01-08 spin") == "OK 0"
    expect coach("RETIRE spin") == "OK 0"

    cut_power_and_restart()
    expect coach("PLAN ann 2027-01-07") == "OK 1\nspin easy:30m@60"
    expect coach("PLAN ann 2027-01-08") == "OK 1\nspin easy:45m@60"
    expect coach("UNASSIGN ann 2027-01-08") == "OK 0"
    expect coach("PLAN ann 2027-01-08") == "ERR missing"
  })
}

// ## Bikes

test "a rider's rides are listed newest first" {
  with_server(() => {
    key = key_from("RIDER ann")
    other_key = key_from("RIDER anna")
    expect bike(key, "POWER 58 200 210 220") == "OK"
    expect send_datagram("bike", signed(key, "ann 2027-01-06T23:59:59 END 600\n")) == "OK"
    expect send_datagram("bike", signed(other_key, "anna {evening} END 5")) == "OK"

    expect coach("RIDES ann") == "OK 2\n{evening} 1:01 open\n2027-01-06T23:59:59 10:00 ended"
    expect coach("RIDES ann 2027-01-06") == "OK 1\n2027-01-06T23:59:59 10:00 ended"
    expect coach("RIDES anna 2027-01-06") == "OK 0"
    expect coach("RIDES bo") == "ERR missing"
  })
}

test "only a rider's own bike can add to their rides" {
  with_server(() => {
    old_key = key_from("RIDER ann")
    key = key_from("REKEY ann")
    other_key = key_from("RIDER bo")
    body = "ann {evening} POWER 0 200"
    for datagram in [
      signed(old_key, body),
      signed(other_key, body),
      signed(key, body).replace(" 200", " 300"),
      signed(key, "cy {evening} END 5"),
      signed(key, body)[32..],
      " {body}",
      body,
    ] {
      expect send_datagram("stranger", datagram) == ""
    }

    expect coach("RIDES ann") == "OK 0"
    expect bike(key, "POWER 0 200") == "OK"
  })
}

test "a signed datagram with any one byte changed, added or removed is ignored" (seed: u64) {
  with_server(() => {
    var rng = random.new(seed)
    key = key_from("RIDER ann")
    _ = key_from("RIDER an")
    datagram = signed(key, "ann {evening} {["POWER 10 200 210", "END 600"][rng.below(2)]}")
    for _ in 0..10 {
      at = rng.below(datagram.size)
      put_in = if rng.below(3) == 0 { "" } else { "{Char(u8(rng.below(128)))}" }
      forged = "{datagram[..at]}{put_in}{datagram[at + rng.below(2)..]}"

      // A MAC in capitals is the same MAC.
      if "{forged[..64].lower_ascii()}{forged[64..]}" == datagram { continue }
      expect send_datagram("stranger", forged) == ""
    }

    expect coach("RIDES ann") == "OK 0" and coach("RIDES an") == "OK 0"
    expect send_datagram("bike", datagram) == "OK"
  })
}

test "a bike's key or a near miss of the token reads nothing, even while the coach is signed in" {
  with_server(() => {
    since = scenarios.checkpoint()
    key = key_from("RIDER ann")
    expect bike(key, "POWER 0 200") == "OK"
    guess = each(key, "coach", "coach:{token}", token[1..], token[..31], "{token}0", "x {token}")
    rider = each("ann", "nobody")
    reply = write_bytes("stranger", "AUTH {guess}\nSTRETCHES {rider} {evening}\n", 1s)
    expect reply.bytes() == "ERR denied\n" and reply.is_closed()

    // Nor is the coach's token a bike's key.
    expect bike(token, "POWER 1 200") == ""
    expect coach("RIDES ann") == "OK 1\n{evening} 0:01 open"
    expect since.places_reached(key).is_empty() and since.places_reached(token).is_empty()
  })
}

test "a datagram that's rejected changes nothing" {
  with_server(() => {
    key = key_from("RIDER ann")
    for message in ["POWER 0", "POWER 0 4001", "POWER -1 5", "POWER 28800 5", "END 28801", "LAP"] {
      expect bike(key, message) == "ERR bad"
    }

    expect coach("RIDES ann") == "OK 0"
    expect bike(key, "POWER 60 200") == "OK"
    expect bike(key, "POWER 59 190 201 210") == "ERR conflict"
    expect coach("RIDES ann") == "OK 1\n{evening} 1:01 open"
    expect bike(key, "POWER 59 195") == "OK"
  })
}

test "of two datagrams that disagree and arrive at once, just one is confirmed" {
  with_server(() => {
    key = key_from("RIDER ann")
    simulate(only: [], () => {
      replies = tasks.map_index(2, i => bike(key, "POWER 0 {200 + i}", "bike-{i}"))
      expect replies.sorted() == ["ERR conflict", "OK"]
    })
  })
}

test "a datagram isn't confirmed while the disk is full, and can be sent again" {
  with_server(() => {
    key = key_from("RIDER ann")
    set_disk_fault(:full)
    expect bike(key, "POWER 0 200") == "ERR down"
    expect coach("RIDES ann") == "OK 0"

    set_disk_fault(:ok)
    expect bike(key, "POWER 0 200") == "OK"
  })
}

// The second copy has nothing to add, but it still mustn't be confirmed before the first is saved.
test "whatever fails, a confirmed datagram is kept, even if only its repeat was confirmed" {
  with_server(() => {
    key = key_from("RIDER ann")
    replies = simulate(() => tasks.map_index(2, i => bike(key, "POWER 59 200 200", "bike-{i}")))

    cut_power_and_restart()
    listing = coach("RIDES ann")
    expect listing == "OK 1\n{evening} 1:01 open" or (listing == "OK 0" and not replies.has("OK"))
  })
}

test "every confirmed reading stays as it was, through conflicts, repeats and power failures" (
  seed: u64,
) {
  with_server(() => {
    var rng = random.new(seed), confirmed = List<Int?>(), has_ended = false
    key = key_from("RIDER ann")
    for _ in 0..12 {
      if rng.below(10) == 0 { cut_power_and_restart() }

      // The readings straddle the rows of the first two minutes.
      (first, count) = (50 + rng.below(20), 1 + rng.below(6))
      if rng.below(8) == 0 {
        is_valid = if has_ended { first == confirmed.size } else { first >= confirmed.size }
        expect bike(key, "END {first}") == if is_valid { "OK" } else { "ERR conflict" }
        if is_valid { confirmed.grow_to(first, none) }
        has_ended = has_ended or is_valid
        continue
      }

      watts = 100 * rng.below(2)
      is_valid = (first + count <= confirmed.size or not has_ended)
        and List
          .filled_by(count, at => confirmed.get(first + at) else none)
          .all(saved => (saved else watts) == watts)
      expect bike(key, "POWER {first}{" {watts}".repeat(count)}")
        == if is_valid { "OK" } else { "ERR conflict" }
      if not is_valid { continue }
      confirmed.grow_to(first + count, none)
      for second in first..first + count { confirmed[second] = watts }
    }

    cut_power_and_restart()
    expect shown_readings() == confirmed
  })
}

// Reads Ann's evening ride back from its stretches, which is exact if she kept to one power.
fn shown_readings() -> List<Int?> {
  var readings = List<Int?>()
  for line in coach("STRETCHES ann {evening}").lines()[1..] {
    words = line.words().list()
    (minutes, some(seconds)) = (words[0].cut('-').1 else "").cut(':') else continue
    watts: Int? = match words[1..] {
      ["unknown"] => none
      ["paused"] => 0
      ["steady", level] => units.parse_number(level.trim_suffix("W"))
      else => panic("that's no stretch")
    }

    readings.grow_to(60 * units.parse_number(minutes) + units.parse_number(seconds), watts)
  }

  readings
}

// ## Reading a ride

test "a ride's stretches show lost readings as unknown, until they arrive" {
  with_server(() => {
    key = key_from("RIDER ann")
    expect coach("STRETCHES ann {evening}") == "ERR missing"
    expect bike(key, "POWER 6 0 0 250 251 252") == "OK"
    expect bike(key, "POWER 0 99 100 101") == "OK"
    expect coach("STRETCHES ann {evening}") == """
      OK 5
      0:00-0:03 steady 100W
      0:03-0:06 unknown
      0:06-0:08 paused
      0:08-0:11 steady 251W
      0:11-? unknown
      """

    expect bike(key, "END 11") == "OK"
    expect bike(key, "POWER 3 100 0 0") == "OK"
    cut_power_and_restart()
    expect coach("STRETCHES ann {evening}")
      == "OK 3\n0:00-0:04 steady 100W\n0:04-0:08 paused\n0:08-0:11 steady 251W"
  })
}

test "a report uses the plan and the fitness setting from the day that the ride began" {
  with_server(() => {
    key = key_from("RIDER ann")
    late = "2027-01-07T23:59:30"
    for message in ["END 90", "POWER 30{" 200".repeat(60)}", "POWER 0{" 100".repeat(30)}"] {
      expect send_datagram("bike", signed(key, "ann {late} {message}")) == "OK"
    }

    expect coach("REPORT ann {evening}") == "ERR missing"
    expect coach("WORKOUT test easy:30s@50 hard:1m@100") == "OK 0"
    expect coach("ASSIGN ann 2027-01-08 test") == "OK 0"
    expect coach("REPORT ann {late}") == "ERR no_plan"
    expect coach("ASSIGN ann 2027-01-07 test") == "OK 0"
    expect coach("FITNESS ann 2027-01-08 400") == "OK 0"
    expect coach("REPORT ann {late}") == "ERR no_fitness"

    expect coach("FITNESS ann 2026-12-01 200") == "OK 0"
    expect coach("FITNESS ann 2026-06-01 150") == "OK 0"
    expect coach("WORKOUT test easy:1h@50") == "OK 0"
    expect coach("REPORT ann {late}") == """
      OK 4
      workout test fitness=200W ride=1:30 ended
      1 easy completed plan=0:30@100W at=0:00-0:30 ridden=0:30@100W
      2 hard completed plan=1:00@200W at=0:30-1:30 ridden=1:00@200W
      fade none
      """

    // A setting for the day itself is a correction.
    expect coach("FITNESS ann 2027-01-07 210") == "OK 0"
    expect coach("REPORT ann {late}").contains("2 hard completed plan=1:00@210W")
  })
}

test "each rider's targets come from their own latest setting, whatever anyone else's is" (
  seed: u64,
) {
  with_server(() => {
    var rng = random.new(seed), settings = Map<(Text, Int), Int>()
    riders: List<Text> = ["an", "ann", "ann-2"]
    keys = riders.map(rider => key_from("RIDER {rider}"))
    expect coach("WORKOUT half easy:1m@50") == "OK 0"
    for _ in 0..8 {
      (rider, day, watts) = (riders[rng.below(3)], 1 + rng.below(5), 100 + 2 * rng.below(200))
      expect coach("FITNESS {rider} 2027-01-0{day} {watts}") == "OK 0"
      settings[(rider, day)] = watts
    }

    // The server's own date is months later, and the ride passes midnight.
    for at, rider in riders {
      day = 1 + rng.below(5)
      began = "2027-01-0{day}T23:59:59"
      expect coach("ASSIGN {rider} 2027-01-0{day} half") == "OK 0"
      expect send_datagram("bike", signed(keys[at], "{rider} {began} END 60")) == "OK"

      in_force = List.filled_by(day, n => settings.get((rider, n + 1))).filter_map(it => it).last()
      reply = coach("REPORT {rider} {began}")
      expect if in_force is some(watts) {
        reply.contains("fitness={watts}W") and reply.contains("plan=1:00@{watts / 2}W")
      } else {
        reply == "ERR no_fitness"
      }
    }
  })
}

// ## Training logs

const week = "2027-01-04 2027-01-10"
const full_ride = "5m@110 3m@220 2m@100 3m@220 5m@100"

data Client { name: Text, key: Text }

fn add_workouts() {
  for workout in ["two {two}", "overs {easy_unders}", "spin easy:30m@55"] {
    expect coach("WORKOUT {workout}") == "OK 0"
  }
}

// Each plan is a day in January and a workout, as in "04 two".
fn add_client(name: Str, plans: [Str]) -> Client {
  key = key_from("RIDER {name}")
  expect coach("FITNESS {name} 2027-01-04 200") == "OK 0"
  for plan in plans { expect coach("ASSIGN {name} 2027-01-{plan}") == "OK 0" }
  Client { name, key }
}

fn Client.sends(self, message: Str) {
  expect send_datagram("bike", signed(@key, "{@name} {message}")) == "OK"
}

// `began` is a time in January, as in "04T18:00:00".
fn Client.rides(self, began: Str, script: Str, has_ended: Bool = true) {
  var second = 0
  for run in riding.ride(script).chunks_by(reading => reading is none) {
    for batch in run.chunks(300) {
      watts = batch.filter_map(reading => reading).map(reading => " {reading}").join("")
      if not watts.is_empty() { @sends("2027-01-{began} POWER {second}{watts}") }
      second += batch.size
    }
  }

  if has_ended { @sends("2027-01-{began} END {second}") }
}

fn add_ann() -> Client {
  ann = add_client("ann", ["04 two", "05 two", "07 two"])
  expect coach("FITNESS ann 2027-01-07 250") == "OK 0"
  ann.rides("04T18:00:00", full_ride)
  ann.rides("07T18:00:00", full_ride)
  ann.rides("06T18:00:00", "10m@150")
  ann
}

fn add_bob() -> Client {
  bob = add_client("bob", ["04 two", "05 two"])
  bob.rides("04T18:00:00", "5m@110 3m@220 2m@100 1m@200 5m@100")
  bob.rides("05T18:00:00", "5m@110 3m@220 2m@100 3m@? 5m@100")
  bob
}

fn add_cat() {
  cat = add_client("cat", ["04 two", "05 two"])
  cat.rides("04T18:00:00", "5m@110 3m@220 1m@100", has_ended: false)
  cat.rides("04T18:10:00", "3m@220 5m@100")
  cat.rides("05T07:00:00", full_ride)
  cat.rides("05T18:00:00", full_ride)
}

fn add_dan() {
  dan = add_client("dan", ["03 spin", "04 overs", "05 spin"])
  dan.rides("03T23:50:00", "30m@110")
  dan.rides("04T18:00:00", "5m@110 {"1m@210 1m@180 ".repeat(3)}5m@100")
  dan.rides("05T18:00:00", "30m@121")
}

test "a log shows missed days and unplanned rides, and uses each day's targets" {
  with_server(() => {
    add_workouts()
    _ = add_ann()
    expect coach("LOG ann {week}") == """
      OK 5
      2027-01-04T18:00:00 done two completed=2/2 power=100% fade=none ride=18:00 ended work=154kJ
      2027-01-05 no_ride two
      2027-01-06T18:00:00 no_plan ride=10:00 ended work=90kJ
      2027-01-07T18:00:00 done two completed=2/2 power=80% fade=none ride=18:00 ended work=154kJ
      total planned=3 done=2 partial=0 unknown=0 no_ride=1 rides=3 faded=0 power=89% work=398kJ
      """
  })
}

test "a log tells a short effort from a lost one" {
  with_server(() => {
    add_workouts()
    _ = add_bob()
    expect coach("LOG bob {week}") == """
      OK 3
      2027-01-04T18:00:00 partial two completed=1/2 power=98% fade=began ride=16:00 ended work=126kJ
      2027-01-05T18:00:00 unknown two completed=1/2 power=100% fade=unknown ride=18:00 ended work=114kJ lost=3:00
      total planned=2 done=0 partial=1 unknown=1 no_ride=0 rides=2 faded=1 power=99% work=240kJ lost=3:00
      """
  })
}

test "a workout that's split between rides is unknown, and one that's ridden twice counts once" {
  with_server(() => {
    add_workouts()
    add_cat()
    expect coach("LOG cat {week}") == """
      OK 5
      2027-01-04T18:00:00 unknown two completed=1/2 power=100% fade=unknown ride=9:00 open work=78kJ
      2027-01-04T18:10:00 partial two completed=1/2 power=100% fade=began ride=8:00 ended work=69kJ
      2027-01-05T07:00:00 done two completed=2/2 power=100% fade=none ride=18:00 ended work=154kJ
      2027-01-05T18:00:00 done two completed=2/2 power=100% fade=none ride=18:00 ended work=154kJ
      total planned=2 done=1 partial=0 unknown=1 no_ride=0 rides=4 faded=1 power=100% work=455kJ
      """
  })
}

test "a log covers a ride with no fitness setting, over-unders and an easy spin" {
  with_server(() => {
    add_workouts()
    add_dan()
    expect coach("LOG dan 2027-01-03 2027-01-10") == """
      OK 4
      2027-01-03T23:50:00 no_fitness spin ride=30:00 ended work=198kJ
      2027-01-04T18:00:00 done overs completed=3/3 power=100% fade=none ride=16:00 ended work=133kJ
      2027-01-05T18:00:00 done spin completed=1/1 power=110% fade=none ride=30:00 ended work=217kJ
      total planned=3 done=2 partial=0 unknown=1 no_ride=0 rides=3 faded=0 power=108% work=548kJ
      """
  })
}

test "a rest that's spent standing still is completed, and the log and the stretches don't change" {
  with_server(() => {
    add_workouts()
    add_client("ann", ["07 two"]).rides("07T18:00:00", "5m@110 3m@220 2m@0 3m@220 5m@100")
    expect coach("REPORT ann {evening}").contains("3 easy completed plan=2:00@100W rested=2:00\n")
    expect coach("STRETCHES ann {evening}").contains("\n8:00-10:00 paused\n")
    expect coach("LOG ann {week}").lines()[1]
      == "{evening} done two completed=2/2 power=100% fade=none ride=18:00 ended work=142kJ"
  })
}

test "late readings and a corrected setting show in the next log" {
  with_server(() => {
    add_workouts()
    _ = add_ann()
    bob = add_bob()
    expect coach("LOG ann {week}").contains("power=80%")
      and coach("LOG bob {week}").contains("lost=")
    bob.sends("2027-01-05T18:00:00 POWER 600{" 220".repeat(180)}")
    expect coach("UNSET ann 2027-01-07") == "OK 0"
    for (rider, day) in [("bob", "2027-01-05"), ("ann", "2027-01-07")] {
      expect coach("LOG {rider} {day} {day}") == """
        OK 2
        {day}T18:00:00 done two completed=2/2 power=100% fade=none ride=18:00 ended work=154kJ
        total planned=1 done=1 partial=0 unknown=0 no_ride=0 rides=1 faded=0 power=100% work=154kJ
        """
    }
  })
}

test "a log is of 1 to 92 days, and its arguments are checked before its rider" {
  with_server(() => {
    add_workouts()
    _ = add_ann()
    expect coach("LOG ann 2027-01-01 2027-04-02") == coach("LOG ann {week}")
    for arguments in [
      "ann 2027-01-01 2027-04-03",
      "ann 2027-01-05 2027-01-04",
      "zed 2027-01-05 2027-01-04",
      "zed 2027-01-04 2027-02-30",
      "ann 0001-01-01 9999-12-31",
      "Ann {week}",
      "ann 2027-01-04",
      "ann {week} 2027-01-11",
    ] {
      expect coach("LOG {arguments}") == "ERR bad"
    }

    expect coach("LOG zed {week}") == "ERR missing"
  })
}

test "a log has just its rider's rides, from the first second of its days to the last" {
  with_server(() => {
    (before, first, last, after) = each(
      ("2027-01-03", "2027-01-04", "2027-01-10", "2027-01-11"),
      ("1969-12-30", "1969-12-31", "1970-01-01", "1970-01-02"),
      ("9999-12-28", "9999-12-29", "9999-12-30", "9999-12-31"),
    )
    for name in ["an", "ann", "ann-2"] {
      client = add_client(name, [])
      for began in [
        "{after}T00:00:00",
        "{last}T23:59:59",
        "{first}T00:00:00",
        "{before}T23:59:59",
      ] {
        client.sends("{began} END 0")
      }
    }

    expect coach("WORKOUT spin easy:30m@55") == "OK 0" and coach("ASSIGN ann {last} spin") == "OK 0"
    expect coach("FITNESS ann {last} 200") == "OK 0"
    expect coach("LOG ann {first} {last}") == """
      OK 3
      {first}T00:00:00 no_plan ride=0:00 ended work=0kJ
      {last}T23:59:59 partial spin completed=0/1 fade=none ride=0:00 ended work=0kJ
      total planned=1 done=0 partial=1 unknown=0 no_ride=0 rides=2 faded=0 work=0kJ
      """
  })
}

// ## The squad

const squad_lines = """
  ann planned=3 done=2 partial=0 unknown=0 no_ride=1 rides=3 faded=0 power=89% work=398kJ
  bob planned=2 done=0 partial=1 unknown=1 no_ride=0 rides=2 faded=1 power=99% work=240kJ lost=3:00
  cat planned=2 done=1 partial=0 unknown=1 no_ride=0 rides=4 faded=1 power=100% work=455kJ
  dan planned=2 done=2 partial=0 unknown=0 no_ride=0 rides=2 faded=0 power=108% work=350kJ
  """

test "the squad has each rider's total, and one with over 500 rides spoils nobody else's" {
  with_server(() => {
    expect coach("SQUAD {week}") == "OK 0"
    add_workouts()
    eve = add_client("eve", [])
    add_dan()
    _ = add_ann()
    _ = add_bob()
    add_cat()
    unplanned = "planned=0 done=0 partial=0 unknown=0 no_ride=0"
    expect coach("SQUAD {week}") == "OK 5\n{squad_lines}\neve {unplanned} rides=0 faded=0 work=0kJ"

    for n in 0..500 {
      eve.sends("2027-01-04T18:{(n / 60).zero_pad(2)}:{(n % 60).zero_pad(2)} POWER 0 100")
    }

    // A ride on another day doesn't count toward the 500.
    eve.sends("2027-01-11T00:00:00 POWER 0 100")
    log = coach("LOG eve {week}").lines()
    expect log[0] == "OK 501" and log[501] == "total {unplanned} rides=500 faded=0 work=0kJ"

    eve.sends("2027-01-04T19:00:00 POWER 0 100")
    expect coach("LOG eve {week}") == "ERR full"
    expect coach("SQUAD {week}") == "OK 5\n{squad_lines}\neve full"

    // Nor does it spoil the line of a rider who comes after it.
    _ = add_client("fay", [])
    expect coach("SQUAD {week}").ends_with("\neve full\nfay {unplanned} rides=0 faded=0 work=0kJ")
  })
}

test "the squad's days are checked as a log's are, even with no riders" {
  with_server(() => {
    for days in ["2027-01-04", "2027-01-05 2027-01-04", "2027-01-01 2027-04-03", "ann {week}", ""] {
      expect coach("SQUAD {days}") == "ERR bad"
    }

    expect coach("SQUAD 2027-01-01 2027-04-02") == "OK 0"
  })
}

test "a log that races a correction and a late reading is wholly from before or after each" {
  with_server(() => {
    add_workouts()
    bob = add_bob()
    expect send("other", "AUTH {token}") == "OK 0"
    command = each("LOG bob {week}", "SQUAD {week}")
    before = coach(command)
    expect coach("FITNESS bob 2027-01-04 210") == "OK 0"
    corrected = coach(command)
    expect coach("FITNESS bob 2027-01-04 200") == "OK 0"

    (during, _) = simulate(
      only: [],
      () => tasks.all(
        () => coach(command),
        () => {
          expect send("other", "FITNESS bob 2027-01-04 210") == "OK 0"
          bob.sends("2027-01-05T18:00:00 POWER 600{" 220".repeat(180)}")
        },
      ),
    )
    after = coach(command)
    expect before != corrected and corrected != after
    expect during == before or during == corrected or during == after
  })
}
