"""Runs the built program, $PROGRAM, on games that should take seconds with the default options."""
import json
import os
import subprocess

SECONDS = 40  # This leaves room for a slow machine that's running the other scripts too.


def report(text, *options):
    command = [os.environ["PROGRAM"], "-", *options]
    try:
        done = subprocess.run(command, input=text, capture_output=True, text=True, timeout=SECONDS)
    except subprocess.TimeoutExpired:
        raise SystemExit(f"{text}\nThat game had no report after {SECONDS} s.")
    check(text, (done.returncode, done.stderr), (0, ""))
    return done.stdout


def prizes(text, *options):
    return {prize["name"]: prize for prize in json.loads(report(text, "--json", *options))["prizes"]}


def check(text, got, expected):
    assert got == expected, f"\n{text}\n     got {got}\nexpected {expected}"
