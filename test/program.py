"""Runs the built program, for the Python scripts in this folder."""
import json
import os
import subprocess

PROGRAM = os.environ["PROGRAM"]


def text_of(lines):
    return "".join(f"{line}\n" for line in lines)


def run(lines, store="db", timeout=60):
    """Feeds the lines to standard input, and returns the output. The run has to succeed in time."""
    return subprocess.check_output([PROGRAM, store], input=text_of(lines), text=True, timeout=timeout)


def start(lines):
    """Starts a run of the lines as a named script, and returns its process."""
    with open("script", "w") as script:
        script.write(text_of(lines))
    return subprocess.Popen([PROGRAM, "db", "script"], stdout=subprocess.PIPE, text=True)


def events_in(output):
    return [json.loads(line) for line in output.splitlines()]


def bundles_in(output):
    return [event["bundle"] for event in events_in(output) if "bundle" in event]
