"""How the Python scripts run the built program, $PROGRAM, and report a difference."""
import json
import os
import subprocess

SECONDS = 40  # This leaves room for a slow machine that's running the other scripts too.


def run(text, *options):
    """Gives it a game that should take seconds, and returns the finished process."""
    command = [os.environ["PROGRAM"], "-", *options]
    try:
        return subprocess.run(command, input=text, capture_output=True, text=True, timeout=SECONDS)
    except subprocess.TimeoutExpired:
        raise SystemExit(f"{text}\nThat game had no report after {SECONDS} s.")


def report(text, *options, exit_code=0):
    done = run(text, *options)
    check(text, (done.returncode, done.stderr), (exit_code, ""))
    return done.stdout


def prizes(text, *options, exit_code=0):
    """The JSON report's prizes, by name."""
    found = json.loads(report(text, "--json", *options, exit_code=exit_code))
    return {prize["name"]: prize for prize in found["prizes"]}


def check(text, got, expected):
    assert got == expected, f"\n{text}\n     got {got}\nexpected {expected}"
