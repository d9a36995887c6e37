// What a bike sends. A datagram is one of these, where MAC signs all that follows its space:
//
//     MAC rider start POWER first-second watts watts …
//     MAC rider start END seconds
import codec
import sha256
import ./rejection { Rejection }
import ./rides { Start, Watts }
import ./units { Name, Seconds, parse_number }

pub const max_size = 1_400

// The secret that a rider's bike signs with. Its text is the key, and isn't decoded first.
pub type BikeKey = Text where it.size == 32

pub fn new_key() -> BikeKey { codec.hex(Random.bytes(16)) }

// Nothing in it can be trusted until `is_signed_by` says so.
pub data Envelope { mac: List<u8>, rider: Name, body: Text }

pub type Message =
  | power(start: Start, first: Seconds, readings: List<Watts>)
  | end(start: Start, seconds: Seconds)

pub spec fn Message.start(self) -> Start {
  match self {
    :power(start, _, _) | :end(start, _) => start
  }
}

pub fn parse_envelope(datagram: [u8]) -> Envelope? {
  (mac, rest) = (try datagram.utf8()).cut(' ')
  body = try rest
  Envelope { mac: try codec.from_hex(mac), rider: try Name.of(body.cut(' ').0), body }
}

pub fn Envelope.is_signed_by(self, key: BikeKey) -> Bool { sha256.hmac(key, @body).matches(@mac) }

pub fn Envelope.message(self) -> Message {
  words = @body.words().list()
  match words {
    [_, start, "POWER", first, _, ..] => {
      readings = words[4..].map(word => Watts.of(parse_number(word)) else fail Rejection.bad)
      :power(rides.parse_start(start), parse_seconds(first), readings)
    }
    [_, start, "END", seconds] => :end(rides.parse_start(start), parse_seconds(seconds))
    else => fail Rejection.bad
  }
}

fn parse_seconds(word: Str) -> Seconds { Seconds.of(parse_number(word)) else fail Rejection.bad }

test "any datagram can be looked at, and none is signed by chance" (bytes: List<u8>, body: Text) {
  key: BikeKey = "k".repeat(32)
  for datagram in [bytes, concat(["00 ann ", body]), concat([" ann ", body])] {
    envelope = parse_envelope(datagram) else continue
    expect not envelope.is_signed_by(key)
    _ = envelope.message() catch _ { continue }
  }
}
