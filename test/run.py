#!/usr/bin/env python3
"""Runs the built server on the largest day that its limits allow, gives its shifts away, and then
kills and restarts it. Next, the assistants take every connection that they can. Last, their pay
changes, the day is erased, and five of them get a busy week.

The test runner sets PROGRAM and PORT, and starts this in an empty folder.
"""
import os
import resource
import socket
import subprocess
import threading
import time

PORT = int(os.environ["PORT"])
EMPLOYER_CODE = "a-long-and-random-test-code"
DATE = "2027-01-11"
TEAM = [f"helper{i:02}" for i in range(16)]


def start_server():
    server = subprocess.Popen(
        [os.environ["PROGRAM"], "--listen", f"127.0.0.1:{PORT}"],
        env={**os.environ, "EMPLOYER_CODE": EMPLOYER_CODE, "DATA": "data"},
        stdout=subprocess.PIPE,
        # With this few files, there's only room for about 100 connections.
        preexec_fn=lambda: resource.setrlimit(resource.RLIMIT_NOFILE, (256, 256)),
    )
    assert server.stdout.readline().startswith(b"listening")
    return server


class ServerFull(Exception):
    pass


class SignInRefused(Exception):
    pass


class Console:
    def __init__(self, code):
        self.socket = socket.create_connection(("127.0.0.1", PORT), timeout=50)
        self.reader = self.socket.makefile(encoding="utf-8")
        if "is full" in self.reader.readline():
            raise ServerFull()
        if not self.send(f"login {code}")[-1].startswith("OK "):
            raise SignInRefused()

    def send(self, line):
        self.socket.sendall(f"{line}\n".encode())
        reply = [self.reader.readline()]
        while reply[-1].startswith("  "):
            reply.append(self.reader.readline())
        return reply

    def accept(self, line):
        reply = self.send(line)
        assert reply[-1].startswith("OK "), (line, reply)
        return reply

    def refuse(self, line):
        assert self.send(line)[-1].startswith("ERR "), line


def clock(minute):
    return f"{(minute // 60 + 4) % 24:02}:{minute % 60:02}"


def enter_largest_day(employer):
    for i, name in enumerate(TEAM):
        employer.accept(f"assistant {name} minimum {i * 10}m travel {i}m longest {2 + i % 5}h")
        hours = [f"{clock(at)}-{clock(min(at + 110, 1440))}" for at in range(i * 7, 1440, 120)]
        employer.accept(f"available {name} mon {' '.join(hours)}")
    employer.refuse("assistant extra")

    employer.accept(f"day {DATE}")
    for i in range(48):
        timing = f"movable 04:00-04:00 {10 + i % 9}m prefer 12"
        if i < 8:
            timing = f"fixed {clock(i * 170)}-{clock(i * 170 + 15)}"
        employer.accept(f"add task{i} {timing} helpers 2 gap {i % 4 * 5}m")
    employer.refuse("add extra movable 04:00-04:00 1m")

    for i in range(50):
        reader = TEAM[i % len(TEAM)]
        employer.accept(f"note for-{reader} {'x' * 1900}")
        employer.accept(f"share {i + 1} {reader}")
    employer.refuse("note extra")


def review_while_serving_others(employer, command="review"):
    """Returns the number of options, having checked that the search doesn't hold anyone up."""
    replies = []
    review = threading.Thread(target=lambda: replies.append(employer.accept(command)))
    other = Console(EMPLOYER_CODE)
    began = time.monotonic()
    review.start()
    answered = 0
    while review.is_alive():
        other.accept("team")
        answered += 1
        time.sleep(0.01)
    print(f"{command} took {time.monotonic() - began:.1f} s")
    assert answered >= 5, answered
    return len(replies[0]) - 1


def check_option(employer, number):
    lines = [line.strip().removeprefix("UNCOVERED ") for line in employer.accept(f"option {number}")]
    assert sum(" task" in line for line in lines[:-1]) == 48
    for i in range(8):
        heading = f"{clock(i * 170)}-{clock(i * 170 + 15)} task{i}:"
        assert any(line.replace("+1", "").startswith(heading) for line in lines), heading


def shifts_of(employer):
    """Returns the times and the assistant of each shift that stands."""
    lines = [line.split() for line in employer.accept("plan")]
    return [(words[1], words[2].rstrip(":")) for words in lines if words[0] == "Shift"]


def give_shifts_away(employer):
    """Offers each shift to everyone, until somebody can take it."""
    for name in TEAM:
        employer.accept(f"available {name} {DATE} 4-4")
    shifts = shifts_of(employer)
    given = 0
    for i, (times, name) in enumerate(shifts):
        for other in TEAM:
            if employer.send(f"give {name} {times.split('-')[0]} to {other}")[-1].startswith("OK "):
                shifts[i] = (times, other)
                given += 1
                break
        assert shifts_of(employer) == shifts
    print(f"gave {given} of {len(shifts)} shifts away")
    assert given > 0


def change_pay_and_erase(employer):
    """Dates everyone's pay on the largest day, withdraws and brings back their shifts, and erases it."""
    employer.accept(f"day {DATE}")
    shifts = shifts_of(employer)
    booked = sorted({name for _, name in shifts})
    for name in booked:
        reply = employer.accept(f"assistant {name} minimum 24h")
        assert DATE in reply[0] and "CHANGED" in reply[0], reply
        employer.accept(f"available {name} {DATE} none")
        reply = employer.accept(f"available {name} {DATE} 4-4")
        assert f"  {name} has a shift or duty back on Monday {DATE}: let them know.\n" in reply, reply
    assert shifts_of(employer) == shifts
    assert employer.accept("week")[-2].startswith("  On present terms")

    reply = employer.accept(f"erase {DATE}")
    assert [line.split()[0] for line in reply if "let them know" in line] == booked, reply
    for name in booked:
        employer.accept(f"assistant {name} minimum {TEAM.index(name) * 10}m")


def plan_busy_week(employer):
    """Five assistants, whose hours don't quite stretch to ten activities a day and their gaps."""
    for name in TEAM[5:]:
        employer.accept(f"leaver {name}")
    for name in TEAM[:5]:
        employer.accept(f"assistant {name} longest 8h weekly 15h")
        employer.accept(f"available {name} mon-sun 4-4")
    for day in range(3, 10):
        employer.accept(f"day 2031-03-{day:02}")
        for i in range(10):
            timing = f"movable {clock(i * 140)}-{clock(i * 140 + 140)} {10 + day + i}m"
            employer.accept(f"add task{i} {timing} helpers {1 + i % 2} gap 30m")

    began = time.monotonic()
    review_while_serving_others(employer, "review week")
    assert time.monotonic() - began < 10
    reviewed = employer.accept("option 1")
    assert sum(" task" in line for line in reviewed if "2031" not in line) == 70
    employer.accept("confirm 1 anyway")
    week = employer.accept("week")
    assert all(line in reviewed and "OVER by" not in line for line in week[:-1]), week


def take_connections(code):
    held = []
    try:
        while len(held) < 256:
            held.append(Console(code))
    except (ServerFull, SignInRefused):
        pass
    return held


def sign_in_while_all_are_busy(codes):
    held = [console for code in codes for console in take_connections(code)]
    for console in held:
        console.accept("help")
    Console(EMPLOYER_CODE).accept("team")


def sign_in_while_full(employer):
    """Fills the server with connections whose codes have since been replaced."""
    held = []
    for _ in range(64):
        more = take_connections(employer.accept(f"invite {TEAM[0]}")[-1].split()[-1])
        held += more
        if len(more) < 4:
            break
    assert len(held) > 64, len(held)

    time.sleep(6)  # A connection counts as idle after 5 s.
    Console(EMPLOYER_CODE).accept("team")


server = start_server()
try:
    employer = Console(EMPLOYER_CODE)
    enter_largest_day(employer)
    option_count = review_while_serving_others(employer)
    for number in range(1, option_count + 1):
        check_option(employer, number)
    employer.accept(f"confirm {option_count} anyway")
    give_shifts_away(employer)
    codes = {name: employer.accept(f"invite {name}")[-1].split()[-1] for name in TEAM}
    briefings = {name: employer.accept(f"briefing {name}") for name in TEAM}

    server.kill()
    server.wait()
    server = start_server()
    consoles = {name: Console(code) for name, code in codes.items()}
    for name, console in consoles.items():
        briefing = console.accept(f"briefing {DATE}")
        assert briefing == briefings[name]
        assert [other for other in TEAM if other in "".join(briefing)] == [name]

    employer = Console(EMPLOYER_CODE)
    sign_in_while_all_are_busy(codes.values())
    sign_in_while_full(employer)
    employer.accept("team")  # However slowly the employer types, they keep their place.
    change_pay_and_erase(employer)
    plan_busy_week(employer)

    server.terminate()
    assert server.wait(10) == 0
finally:
    server.kill()
