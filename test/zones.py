#!/usr/bin/env python3
"""Starts copies of the built server in two zones at the same instant, before there are any tables."""
import os
import subprocess

ZONES = ["America/Chicago", "UTC"]


def start(at):
    settings = {
        **os.environ,
        "ADMIN_TOKEN": "the-admin-token-for-this-script",
        "PORT": str(int(os.environ["PORT"]) + at),
        "TIME_ZONE": ZONES[at],
    }
    pipes = {"stdout": subprocess.PIPE, "stderr": subprocess.PIPE, "text": True}
    return subprocess.Popen([os.environ["PROGRAM"]], env=settings, **pipes)


def main():
    copies = [start(at) for at in range(2)]
    try:
        refused = [copy for copy in copies if not copy.stdout.readline().startswith("ready")]
        assert len(refused) == 1, [copy.stderr.read() for copy in refused]
        message = refused[0].stderr.read()
        assert refused[0].wait() == 2 and all(zone in message for zone in ZONES), message
    finally:
        for copy in copies:
            copy.terminate()
            copy.communicate()


main()
