"""What the text report should say, given the JSON one. It's written from README.md and NOTES.md."""
import re
from decimal import MAX_PREC, Context, Decimal
from fractions import Fraction
from itertools import count, groupby

EXACT = Context(prec=MAX_PREC)  # By default, a Decimal is rounded to 28 digits.
REASONS = {
    "retired": "it's retired",
    "random_range": "it needs a random number that the range doesn't have",
    "ceiling": "the ceiling leaves it no slot",
    "not_listed": "no table gives or rolls it",
    "no_table": "it's only in tables that are unreachable",
    "no_weight": "its weight is 0",
    "guarantees": "with these guarantees, its turn never comes",
}
UNUSED_REASONS = {
    "never drawn": "no player can draw it while it's raised",
    "no gain": "raising it never improves its chance",
}


def decimal(number):
    if number == 0:
        return "0"
    places = next(n for n in count() if number * 10**n >= 100_000)
    rounded = Decimal(int(number * 10**places + Fraction(1, 2))).scaleb(-places, EXACT)
    style = "f" if places <= 15 else "e"
    return f"{rounded.normalize(EXACT):{style}}" if Fraction(rounded) == number else f"~{rounded:{style}}"


def percent(chance):
    return decimal(Fraction(chance) * 100) + "%"


def change(base, number):
    base, number = Fraction(base), Fraction(number)
    if base == number:
        return "none"
    if base == 0:
        return "up from 0"
    return f"up {percent(number / base - 1)}" if number > base else f"down {percent(1 - number / base)}"


def odds_cells(prize):
    cells = [percent(prize["first_attempt"]), percent(prize["long_run"])]
    if fair := prize.get("long_run_without_bias"):
        cells += [percent(fair), change(fair, prize["long_run"])]
    return cells


def wait_cells(prize):
    ever = Fraction(prize["ever"])
    if ever == 1:
        mean = decimal(Fraction(prize["mean_attempts"]))
    else:
        mean = f"{percent(1 - ever)} never get it" if ever else "never"
    ranks = [
        f">{rank['more_than']}" if "more_than" in rank else str(rank.get("attempts", "never"))
        for rank in prize["percentiles"]]
    return [mean, *ranks, str(prize.get("worst_attempts", "no limit"))]


def streaks(rewards):
    runs = [list(run) for _, run in groupby(rewards)]
    listed = ", ".join(run[0] if len(run) == 1 else f"{run[0]} x{len(run)}" for run in runs[:12])
    return f"{listed} and {sum(map(len, runs[12:]))} more" if runs[12:] else listed


def climb_line(climb, verdict):
    entry = f"{climb['name']} in {climb['table']}"
    if "peak" not in climb:
        return f"{entry}: UNUSED, since {UNUSED_REASONS[verdict]}"
    return f"{entry}: peaks at {percent(climb['peak'])} after {climb['misses']} miss{'es' * (climb['misses'] != 1)}"


def promise_lines(promise, prize):
    heading = f"{promise['name']} within {promise['within']}"
    if promise["is_guaranteed"]:
        return [f"{heading}: guaranteed"]
    truth = f"take {prize['worst_attempts']} attempts" if "worst_attempts" in prize else "be missed forever"
    before, misses, repeating = (streaks(promise["counterexample"][part]) for part in ("before", "misses", "repeating"))
    who = f"After {before}, a player" if before else "A new player"
    gets = ", then ".join(filter(None, [misses, repeating and f"({repeating}) over and over"]))
    return [f"{heading}: BROKEN, since it can {truth}", f"{who} can get {gets}."]


def listing_line(listing, written):
    real = f"it's really {percent(listing['real'])} ({change(listing['shown'], listing['real'])})"
    finding = {
        "exact": "exact",
        "rounded": f"right when rounded, and {real}",
        "overstated": f"OVERSTATED, since {real}",
        "understated": f"UNDERSTATED, since {real}",
    }[listing["agreement"]]
    return f"{listing['name']} {written}{' at first' * (listing['basis'] == 'first_attempt')}: {finding}"


def expected_rows(report, first_table, climb_verdicts, written_chances):
    prizes = {prize["name"]: prize for prize in report["prizes"]}
    listed = {name + " (table)" * prize["is_table"]: prize for name, prize in prizes.items() if name != first_table}
    states, problems = report["states"], report["problems"]
    has_bias = "long_run_without_bias" in prizes[first_table]
    rows = [
        [f"Solved {states:,} state{'s' * (states != 1)}. A figure with ~ is rounded, and the rest are exact."],
        ["ODDS", "first attempt", "long run"] + ["without bias", "bias"] * has_bias,
        *([label, *odds_cells(prize)] for label, prize in listed.items()),
        ["ATTEMPTS NEEDED", "mean", "50% by", "90% by", "99% by", "worst"],
        *([label, *wait_cells(prize)] for label, prize in listed.items()),
    ]
    sections = {
        "CLIMBS": list(map(climb_line, report.get("climbs", []), climb_verdicts)),
        "UNREACHABLE": [f"{lost['name']}: {REASONS[lost['obstacle']]}" for lost in report["unreachable"]],
        "RETIRED": [f"{name}: STILL AWARDED" for name in report.get("still_awarded", [])],
        "PROMISES": [line for each in report["promises"] for line in promise_lines(each, prizes[each["name"]])],
        "SHOWN TO PLAYERS": list(map(listing_line, report["shown"], written_chances)),
    }
    rows += [[line] for heading, lines in sections.items() if lines for line in [heading, *lines]]
    return rows + [[f"{problems} problem{'s' * (problems != 1)} found."]]


def rows(text):
    """The cells of each line that isn't blank. The tests in src/ check the spacing."""
    return [re.split("  +", line.strip()) for line in text.splitlines() if line]
