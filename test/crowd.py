#!/usr/bin/env python3
"""Runs the built server with a full crew on real sockets."""
import os
import socket
import subprocess

PORT = int(os.environ["PORT"])
CREW = 200


class Player:
    def __init__(self, name):
        self.socket = socket.create_connection(("127.0.0.1", PORT), timeout=30)
        self.lines = self.socket.makefile()
        self.send(name)
        self.read_until("Welcome aboard")

    def send(self, line):
        self.socket.sendall(line.encode() + b"\n")

    def read_until(self, text):
        for line in self.lines:
            if text in line:
                return line
        raise AssertionError(f"the connection closed before {text!r}")


def start():
    command = [os.environ["PROGRAM"], "--listen", f"127.0.0.1:{PORT}"]
    server = subprocess.Popen(command, stdout=subprocess.PIPE, text=True)
    assert server.stdout.readline().startswith("listening")
    return server


server = start()
try:
    players = [Player(f"hand{i:03}") for i in range(CREW)]
    for player in players:
        player.send("crew")
    for player in players:
        player.read_until(f"hand{CREW - 1} is on the deck")

    server.terminate()
    assert server.wait(10) == 0
finally:
    server.kill()
