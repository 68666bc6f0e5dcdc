#!/usr/bin/env python3
"""Checks the built server on real sockets and a real disk."""
import os
import socket
import subprocess

PORT = int(os.environ["PORT"])


def start_server():
    tokens = {"RESEARCHERS": "ann:token-for-the-researcher", "RECEIVERS": "dune:token-for-receiver-dune"}
    command = [os.environ["PROGRAM"], "--listen", f"127.0.0.1:{PORT}"]
    server = subprocess.Popen(command, env={**os.environ, **tokens}, stdout=subprocess.PIPE)
    assert server.stdout.readline().startswith(b"listening")
    return server


class Client:
    def __init__(self, role, token):
        self.stream = socket.create_connection(("127.0.0.1", PORT), timeout=120).makefile("rw")
        assert self.ask(f"LOGIN {role} {token}") == "OK"

    def ask(self, lines):
        self.stream.write(lines + "\n")
        self.stream.flush()
        return self.stream.readline().rstrip()


server = start_server()
try:
    ann = Client("researcher", "token-for-the-researcher")
    assert ann.ask("TAG t SWTH 42 9700 2020-09-01T00:00:00Z 2020-12-01T00:00:00Z") == "OK"
    server.terminate()
    assert server.wait(10) == 0
finally:
    server.kill()
