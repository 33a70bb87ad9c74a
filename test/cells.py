"""Makes large uploads for the scripts, and checks replies against the rows that were sent."""
import random

MAX_CELLS = 250_000
VALUE_COUNTS = [4, 5, 3, 6, 10, 3, 20, 3, 50, 8, 2, 200]
NAMES = "abcdefghijkl"

# Each cause is some labels, and the percentage of those requests that it breaks.
CAUSES = [({0: 1, 1: 2}, 30), ({2: 0, 5: 1, 7: 1}, 20), ({3: 3}, 5)]


def spell(value):
    return f"{value:08}"  # This padding brings the upload close to its limit.


def has(values, labels):
    return all(values[at] == value for at, value in labels.items())


def make_cells():
    """Maps each cell's values to its normal and troubled (successes, failures)."""
    rng, cells = random.Random(1), {}
    while len(cells) < MAX_CELLS:
        values = tuple(rng.randrange(count) for count in VALUE_COUNTS)
        usual = 1 + values[0]
        broken = usual + sum(percent for labels, percent in CAUSES if has(values, labels))
        before, during = rng.randint(1, 9), rng.randint(1, 9)
        cells[values] = (
            (before * (100 - usual), before * usual),
            (during * (100 - broken), during * broken),
        )
    return cells


def make_csv(cells):
    names = NAMES[: len(next(iter(cells)))]
    rows = [f"period,{','.join(names)},successes,failures"]
    for values, periods in cells.items():
        labels = ",".join(map(spell, values))
        for name, (successes, failures) in zip(["normal", "troubled"], periods):
            rows.append(f"{name},{labels},{successes},{failures}")
    return "\n".join(rows)


def check_counts(figures, cells):
    for at, name in enumerate(["normal", "troubled"]):
        successes = sum(periods[at][0] for periods in cells.values())
        failures = sum(periods[at][1] for periods in cells.values())
        assert figures[name] == {"successes": successes, "failures": failures}, figures


def take(cells, labels):
    return {values: cells.pop(values) for values in list(cells) if has(values, labels)}


def check_finding(event, labels, cells, still_open):
    assert event["event"] == "finding" and event["verdict"] == "worse", event
    assert event["labels"] == {NAMES[at]: spell(value) for at, value in labels.items()}, event
    check_counts(event["matched"], take(dict(cells), labels))
    check_counts(event["credited"], take(still_open, labels))
