#!/usr/bin/env python3
"""Runs the built server on real sockets, with the largest rides and many bikes at once.

It speaks both protocols from README.md alone, and shares no code with the server.
"""
import hmac
import os
import random
import socket
import subprocess
import time
from concurrent.futures import ThreadPoolExecutor

COACH = ("127.0.0.1", int(os.environ["PORT"]))
BIKES = ("127.0.0.1", COACH[1] + 1)
TOKEN = os.urandom(16).hex()
DAY = "2027-01-07"
START = f"{DAY}T18:00:00"
LONGEST_RIDE = 8 * 3600
MOST_RIDES = 20_000
MOST_RIDERS = 10_000
MOST_LOGGED_RIDES = 500
SEASON = "2027-01-01 2027-04-02"  # 92 days.
WORKOUTS = {
    "short": "easy:5m@50 hard:5m@110",
    "long": "hard:144s@110 easy:144s@50 " * 100,
    "ramp": " ".join(f"hard:144s@{200 + step}" for step in range(200)),
}


def start_server():
    server = subprocess.Popen(
        [os.environ["PROGRAM"], "--coach", "%s:%d" % COACH, "--bikes", "%s:%d" % BIKES],
        env={**os.environ, "COACH_TOKENS": f"coach:{TOKEN}"},
        stdout=subprocess.PIPE,
    )
    assert server.stdout.readline().startswith(b"listening")
    return server


class Coach:
    def __init__(self, timeout=60):
        self.stream = socket.create_connection(COACH, timeout=timeout).makefile("rw")
        self.ask(f"AUTH {TOKEN}")

    def ask(self, line):
        self.stream.write(line + "\n")
        self.stream.flush()
        status, count = self.stream.readline().split()
        assert status == "OK", (line, count)
        return [self.stream.readline().rstrip("\n") for _ in range(int(count))]

    def add_rider(self, name, workout):
        """Saves one of WORKOUTS, and assigns it to a new rider. Returns their bike's key."""
        self.ask(f"WORKOUT {workout} {WORKOUTS[workout]}")
        [key] = self.ask(f"RIDER {name}")
        self.ask(f"FITNESS {name} {DAY} 200")
        self.ask(f"ASSIGN {name} {DAY} {workout}")
        return key


def send_ride(rider, key, batches, seconds, start=START):
    """Sends each (first second, readings), and then any end, until each one is confirmed."""
    messages = [f"POWER {first} {' '.join(map(str, watts))}" for first, watts in batches]
    if seconds is not None:
        messages.append(f"END {seconds}")
    send_all(key, [f"{rider} {start} {message}" for message in messages])


def send_all(key, bodies, expected=b"OK\n"):
    """Signs each body, and sends it until it's answered."""
    waiting = {}
    for body in map(str.encode, bodies):
        mac = hmac.new(key.encode(), body, "sha256").hexdigest().encode()
        waiting[mac] = mac + b" " + body

    deadline = time.monotonic() + 120
    with socket.socket(socket.AF_INET, socket.SOCK_DGRAM) as bike:
        bike.connect(BIKES)
        bike.settimeout(1)
        while waiting:
            assert time.monotonic() < deadline
            window = [mac for mac, _ in zip(waiting, range(16))]
            for mac in window:
                bike.send(waiting[mac])
            try:
                for _ in window:
                    mac, status = bike.recv(200).split(maxsplit=1)
                    assert status == expected, status
                    waiting.pop(mac, None)
            except socket.timeout:
                pass


def in_batches(readings, size=240):
    batches = [(first, readings[first:first + size]) for first in range(0, len(readings), size)]
    random.shuffle(batches)
    return batches


def outcomes(report):
    return [line.split()[2] for line in report if line[0].isdigit()]


def timed(label, work):
    began = time.monotonic()
    result = work()
    print(f"{label}: {time.monotonic() - began:.2f} s")
    return result


def lap(seconds=144, watts=220, rest=144, rest_watts=100):
    """Returns the readings of one effort and its rest. The defaults keep to the workout `long`."""
    return [watts] * seconds + [rest_watts] * rest


def with_noise(readings):
    return [round(watts * random.uniform(0.9, 1.1)) for watts in readings]


def with_last_effort_halved():
    return lap() * 99 + lap(seconds=72, rest=216)


def with_gap(readings, first, seconds):
    """Returns batches that leave out these seconds. `first` has to be a multiple of `seconds`."""
    return [batch for batch in in_batches(readings, seconds) if batch[0] != first]


def report_on(coach, rider, batches, workout="long", has_ended=True):
    """Adds a rider, sends their ride, and returns its report."""
    send_ride(rider, coach.add_rider(rider, workout), batches, LONGEST_RIDE if has_ended else None)
    return timed(f"REPORT {rider}", lambda: coach.ask(f"REPORT {rider} {START}"))


def whole_ride(coach):
    report = report_on(coach, "whole", in_batches(with_noise(lap() * 100)))
    assert outcomes(report) == ["completed"] * 200 and report[-1] == "fade none", report


def most_broken_ride(coach):
    """Losing every other reading makes as many stretches as there can be."""
    readings = with_noise(lap() * 100)
    halves = [(second, [readings[second]]) for second in range(0, LONGEST_RIDE, 2)]
    report = report_on(coach, "most-broken", halves)
    assert outcomes(report) == ["unknown"] * 200 and report[-1] == "fade unknown", report
    assert len(coach.ask(f"STRETCHES most-broken {START}")) == LONGEST_RIDE


def ride_with_gap_and_fade(coach):
    """A hidden effort, a skipped one and a fade make the server align the ride three times."""
    readings = lap() * 98 + lap(watts=180, rest=432)
    report = report_on(coach, "gap-and-fade", with_gap(readings, first=10 * 288, seconds=144))
    assert outcomes(report)[20] == "unknown" and outcomes(report)[198] == "skipped", report
    assert report[-1] == "fade began interval=197 at=470:24", report


def open_ride(coach):
    """An open ride is aligned more often than an ended one."""
    readings = with_noise(lap() * 98 + lap(rest=0))
    report = report_on(coach, "open", in_batches(readings), has_ended=False)
    assert outcomes(report) == ["completed"] * 197 + ["unknown"] * 3, report


def open_ride_with_gap_and_fade(coach):
    heard = with_gap(with_last_effort_halved(), first=192, seconds=48)
    report = report_on(coach, "open-gap-and-fade", heard, has_ended=False)
    assert outcomes(report)[198] == "shortened", report
    assert report[-1] == "fade began interval=199 at=476:24", report


def ride_with_every_rest_a_stop(coach):
    """Every rest goes by the clock. The last easy interval is the cool-down, which doesn't."""
    report = report_on(coach, "every-rest-a-stop", in_batches(lap(rest_watts=0) * 100))
    assert outcomes(report) == ["completed"] * 199 + ["skipped"], report
    assert sum(line.endswith(" rested=2:24") for line in report) == 99, report


def ride_with_stops_and_short_efforts(coach):
    """Stops that part efforts, or that show a skipped one, make the server align the ride again."""
    halved = lap(seconds=72, rest_watts=0)
    readings = halved * 50 + lap(rest=432, rest_watts=0) + halved * 48
    readings += [0] * (LONGEST_RIDE - len(readings))
    report = report_on(coach, "stops-and-short-efforts", in_batches(readings))
    expected = ["shortened"] * 50 + ["completed", "skipped"] + ["shortened"] * 48
    assert outcomes(report)[::2] == expected and report[-1] == "fade began interval=103", report


def ramp_given_up(coach):
    """Each step is ridden at the next one's target, and the last is never begun."""
    readings = [402 + 2 * (second // 144) for second in range(199 * 144)] + [100] * 144
    report = report_on(coach, "ramp-given-up", in_batches(readings), workout="ramp")
    assert outcomes(report) == ["completed"] * 199 + ["skipped"], report


def longest_rides(coach):
    whole_ride(coach)
    most_broken_ride(coach)
    ride_with_gap_and_fade(coach)
    open_ride(coach)
    open_ride_with_gap_and_fade(coach)
    ride_with_every_rest_a_stop(coach)
    ride_with_stops_and_short_efforts(coach)
    ramp_given_up(coach)


def many_bikes(coach):
    keys = {f"rider-{n}": coach.add_rider(f"rider-{n}", "short") for n in range(100)}
    batches = in_batches([100] * 300 + [220] * 300, 5)
    with ThreadPoolExecutor(len(keys)) as pool:
        sending = lambda: list(pool.map(lambda name: send_ride(name, keys[name], batches, 600), keys))
        timed("100 bikes", sending)
    return list(keys)


def nth_start(n):
    return f"{DAY}T{n // 3600:02}:{n // 60 % 60:02}:{n % 60:02}"


def begin_rides(key, numbers, expected=b"OK\n"):
    send_all(key, [f"flo {nth_start(n)} POWER 0 100" for n in numbers], expected)


def full_rider(coach):
    """Uses up a rider's rides, and returns the key that replaces the bike's."""
    [key] = coach.ask("RIDER flo")
    timed("20,000 rides", lambda: begin_rides(key, range(MOST_RIDES)))
    begin_rides(key, [MOST_RIDES], b"ERR full\n")
    [key] = coach.ask("REKEY flo")
    begin_rides(key, [MOST_RIDES])
    return key


def ask_while_riding(coach, line, key):
    """Asks, and checks that Gus's bike is answered all the while."""
    waits = []
    with ThreadPoolExecutor(1) as pool:
        reply = pool.submit(timed, line, lambda: coach.ask(line))
        while not reply.done():
            began = time.monotonic()
            start, second = nth_start(len(waits) // LONGEST_RIDE), len(waits) % LONGEST_RIDE
            send_all(key, [f"gus {start.replace('2027', '2028')} POWER {second} 100"])
            waits.append(time.monotonic() - began)
    lines = reply.result()
    assert max(waits) < sum(waits) / 2, (max(waits), sum(waits))
    return lines


def long_log(coach, long_rides):
    """Gives Gus 500 rides, of which the first few take longest to review. Returns his key and total."""
    key = coach.add_rider("gus", "long")

    # The gap takes a third of each of two efforts, and the last effort is short.
    heard = with_gap(with_last_effort_halved(), first=2400, seconds=240)
    for n in range(long_rides):
        send_ride("gus", key, heard, LONGEST_RIDE, nth_start(n))
    send_all(key, [f"gus {nth_start(n)} POWER 0 100" for n in range(long_rides, MOST_LOGGED_RIDES)])

    *rides, total = ask_while_riding(coach, f"LOG gus {SEASON}", key)
    assert [line.split()[0] for line in rides] == list(map(nth_start, range(MOST_LOGGED_RIDES)))
    work = sum(sum(watts) for _, watts in heard) // 1000
    ending = f" partial long completed=97/100 power=100% fade=began ride=480:00 ended work={work}kJ lost=4:00"
    assert all(line.endswith(ending) for line in rides[:long_rides]), rides[0]
    assert total == (
        f"total planned=1 done=0 partial=0 unknown=1 no_ride=0 rides=500 faded={long_rides}"
        f" power=100% work={work * long_rides}kJ lost={4 * long_rides}:00"
    ), total
    return key, total


def whole_squad(coach):
    key, total = long_log(coach, 4)
    names = [f"new-{n}" for n in range(MOST_RIDERS - len(coach.ask("RIDERS")))]
    with ThreadPoolExecutor(20) as pool:
        list(pool.map(add_riders, [names[n::20] for n in range(20)]))

    squad = ask_while_riding(coach, f"SQUAD {SEASON}", key)
    assert [line.split()[0] for line in squad] == coach.ask("RIDERS") and len(squad) == MOST_RIDERS
    assert "flo full" in squad and total.replace("total", "gus") in squad


def add_riders(names):
    coach = Coach()
    for name in names:
        coach.ask(f"RIDER {name}")


def main():
    random.seed(1)
    server = start_server()
    try:
        coach = Coach()
        longest_rides(coach)
        riders = many_bikes(coach)
        new_key = full_rider(coach)

        server.kill()
        server.wait()
        server = start_server()
        coach = Coach()
        for rider in riders:
            stretches = coach.ask(f"STRETCHES {rider} {START}")
            assert stretches == ["0:00-5:00 steady 100W", "5:00-10:00 steady 220W"], stretches

        begin_rides(new_key, [MOST_RIDES + 1])
        assert coach.ask(f"STRETCHES flo {nth_start(0)}")[0] == "0:00-0:01 steady 100W"
        whole_squad(coach)

        server.terminate()
        assert server.wait(15) == 0
    finally:
        server.kill()


if __name__ == "__main__":
    main()
