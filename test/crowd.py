#!/usr/bin/env python3
"""Runs the built server with a full crew on real sockets, and kills it to see what's kept."""
import os
import re
import shutil
import socket
import subprocess
import time

PORT = int(os.environ["PORT"])
CREW = 200


def connect():
    return socket.create_connection(("127.0.0.1", PORT), timeout=60)


class Player:
    def __init__(self, name):
        self.socket = connect()
        self.lines = self.socket.makefile()
        self.ask(name, "Railhead at")

    def send(self, line):
        self.socket.sendall(line.encode() + b"\n")

    def read_until(self, pattern):
        heard = ""
        for line in self.lines:
            heard += line
            if re.search(pattern, line):
                return heard
        raise AssertionError(f"the connection closed before {pattern!r}")

    def ask(self, line, last_line):
        self.send(line)
        return self.read_until(last_line)

    def rails(self):
        """The lines of `status` that say where the rails are."""
        return re.findall(r"^(?:Track|Stern|Bow):.*", self.ask("status", "^Railhead"), re.M)


def ask_all(players, line, last_line):
    for player in players:
        player.send(line)
    return [player.read_until(last_line) for player in players]


def start(*options):
    command = [os.environ["PROGRAM"], "--listen", f"127.0.0.1:{PORT}", *options]
    return subprocess.Popen(command, stdout=subprocess.PIPE, text=True)


server = start("--seed", "1")
try:
    assert server.stdout.readline().startswith("listening")
    players = [Player(f"hand{i:03}") for i in range(CREW)]
    ann = players[0]
    with connect() as latecomer:
        latecomer.sendall(b"latecomer\n")
        assert "no room aboard" in latecomer.makefile().readline()

    ask_all(players, "crew", f"^hand{CREW - 1} is on the deck")
    ask_all(players, "look", "^Railhead")
    ask_all(players, "map", "^From x")
    ask_all(players, "say " + "x" * 396, "^You say")

    # Everyone forages, and just one party goes out.
    began = time.monotonic()
    replies = ask_all(players, "forage", "^(You led|No:)")
    assert time.monotonic() - began >= 5
    [leader] = [i for i, reply in enumerate(replies) if "You led" in reply]
    refusal = f"No: the villagers are already out with hand{leader:03}."
    assert sum(refusal in reply for reply in replies) == CREW - 1
    assert " 22 timber" in ann.ask("status", "^Railhead")

    # Everyone sets a halt, hears the orders in the same order, and hears the engine stand there.
    replies = ask_all(players, "stop at 1 " + "0" * 389, "^You set a halt at 1 0")
    ann.send("go slow")
    accounts = set()
    for i, player in enumerate(players):
        heard = replies[i] + player.read_until("The engine has halted at 1 0")
        heard = heard.replace("You set", f"* hand{i:03} sets")
        accounts.add(tuple(re.findall(r"^\* (\w+) sets", heard, re.M)))
    assert [len(account) for account in accounts] == [CREW + 1]

    # Everyone reaches for the same square, and then for the same rails.
    replies = ask_all(players, "lay left at 6 0 east 3", "^Railhead")
    assert sum("You laid" in reply for reply in replies) == 1
    ann.ask("go full", "stands at the end of the track")
    replies = ask_all(players, "lift", "^(You lifted|No:)")
    assert sum(map(int, re.findall(r"^You lifted (\d+)", "".join(replies), re.M))) == 6
    ann.ask("pass 2", "^You passed 2")

    # The longest route takes every rail once, in the order that they come.
    rails = ann.rails()
    queue = re.findall(r"[=(/]", rails[2] + rails[1]) + list("==(")
    assert len(queue) == 40
    route = "".join({"=": "s", "(": "l", "/": "u"}[rail] for rail in queue)
    assert "You staked 40" in ann.ask(f"stake {route}", "^(Staked|No:)")
    players[1].ask("x" * 100_000, "too long")

    server.kill()
    server.wait()
    server = start("--seed", "2")
    assert server.wait(30) == 2, "a saved journey can't move to another country"

    server = start()
    assert server.stdout.readline().startswith("listening")
    ann = Player("ann")
    assert ann.rails() == rails
    ann.ask("survey", f"^Staked: {route}")

    # A shutdown doesn't wait for a long job.
    ann.send("lay")
    server.terminate()
    ann.read_until("The server is stopping")
    assert server.wait(10) == 0

    # Everyone reaches for the one crate, in an older journey that stands at Mallow Cross.
    older = os.path.join(os.path.dirname(__file__), "journeys", "before_freight")
    shutil.copytree(older, "older")
    server = start("--data", "older")
    assert server.stdout.readline().startswith("listening")
    players = [Player(f"hand{i:03}") for i in range(CREW)]
    replies = "".join(ask_all(players, "load", "^(You loaded|No:)"))
    assert replies.count("You loaded") == 1
    assert replies.count("No: Mallow Cross has no crate left.") == CREW - 1
    ask_all(players, "freight", "^1. For Badger Landing at 32 8, 26 east and 1 north")
    ask_all(players, "survey", "^1. For Badger Landing at 32 8, 26 east and 0 north")
    ask_all(players, "look 32 8", "{!}")
    replies = "".join(ask_all(players, "drop 1", "^(You dropped|No:)"))
    assert replies.count("You dropped") == 1
    assert replies.count("No: that crate isn't aboard.") == CREW - 1

    server.kill()
    server.wait()
    server = start("--data", "older")
    assert server.stdout.readline().startswith("listening")
    assert "no crate left" in Player("ann").ask("load", "^(You loaded|No:)")
finally:
    server.kill()
