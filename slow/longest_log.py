#!/usr/bin/env python3
"""Asks for a log of 500 eight-hour rides while a bike is sending. It takes about five minutes,
which is longer than the store lets one version of its data be read.

Run it in an empty folder, with the built server's path in PROGRAM and a free port in PORT.
"""
import os
import sys

sys.path.insert(0, os.path.join(os.path.dirname(__file__), "..", "test"))
from run import MOST_LOGGED_RIDES, Coach, long_log, start_server

server = start_server()
try:
    coach = Coach(timeout=1800)
    long_log(coach, MOST_LOGGED_RIDES)
finally:
    server.kill()
