#!/usr/bin/env python3
"""Runs the built program on concerts of sixteen pieces, and checks what it prints."""
import math
import os
import random
import re
import resource
import signal
import subprocess
from pathlib import Path

PROGRAM = os.environ["PROGRAM"]
EXAMPLE = Path(__file__).resolve().parent.parent / "examples" / "spring.txt"


def run(text, *options):
    done = subprocess.run([PROGRAM, *options], input=text, text=True, capture_output=True)
    assert (done.returncode, done.stderr) == (0, ""), done
    return done.stdout


def number(text):
    return int(text.replace(",", ""))


def section(report, heading):
    """Returns the text between a heading and the next one."""
    return re.split(r"\n\n(?=[A-Z]{6})", report.split("\n" + heading)[1])[0].split("\n", 1)[1]


def total_of(report):
    counts = report.split("\nORDERS\n")[1].split("\n\n")[0]
    return number(counts.splitlines()[-1].split()[0])


def grid_rows(grid):
    """Joins a grid's blocks, and returns the cells by title."""
    rows = {}
    for block in grid.split("\n\n"):
        for line in block.splitlines()[1:]:
            title, *cells = re.split(r"  +", line)
            rows.setdefault(title, []).extend(cells)
    return rows


def check_grid(report):
    """Checks that every row and column sums to the total, and returns the rows by title."""
    printed = grid_rows(section(report, "ORDERS WITH"))
    rows = {title: list(map(number, cells)) for title, cells in printed.items()}
    total = total_of(report)
    assert rows.pop("Total") == [total] * 16 and len(rows) == 16
    for row in rows.values():
        assert row.pop() == total and len(row) == 16 and sum(row) == total
    assert [sum(column) for column in zip(*rows.values())] == [total] * 16
    return rows


def check_shares(text):
    """Checks --percent against the report without it, and returns the printed rows by title."""
    plain, report = run(text), run(text, "--percent")
    grid = section(report, "SHARE OF ORDERS WITH")
    restored = report.replace(grid, section(plain, "ORDERS WITH")).replace("\nSHARE OF ", "\n")
    assert restored == plain and max(map(len, grid.splitlines())) <= 100
    assert section(run(text, "--percent", "--seed", "2"), "SHARE OF ORDERS WITH") == grid

    rows, counts, total = grid_rows(grid), check_grid(plain), total_of(plain)
    assert rows.pop("Total") == ["100%"] * 16 and list(rows) == list(counts)
    percents = []
    for title, row in rows.items():
        assert row.pop() == "100%" and len(row) == 16
        assert all(re.fullmatch(r"-|\d+%", cell) for cell in row)
        percents.append([0 if cell == "-" else int(cell[:-1]) for cell in row])
        for cell, percent, count in zip(row, percents[-1], counts[title]):
            assert (cell == "-") == (count == 0) and abs(percent * total - 100 * count) < total
    assert [sum(line) for line in percents + list(zip(*percents))] == [100] * 32
    return rows


def check_programs(text, report, count):
    """Checks that the programs differ and leave time to change, and returns their orders."""
    pieces = re.findall(r"(?m)^piece (.*): (.*)", text)
    casts = {title: set(cast.split(", ")) for title, cast in pieces}
    orders = []
    for program in section(report, "SAMPLE PROGRAMS").split("\n\n"):
        halves = [re.findall(r"\d+\. (.*)", half) for half in program.split("-- intermission --")]
        assert [len(half) for half in halves] == [8, 8]
        for half in halves:
            assert not any(casts[first] & casts[second] for first, second in zip(half, half[1:]))
        orders.append(tuple(halves[0] + halves[1]))
        assert sorted(orders[-1]) == sorted(casts)

    assert len(set(orders)) == len(orders) == count
    return orders


def test_example():
    text = EXAMPLE.read_text()
    report = run(text, "--samples", "5000")
    assert max(map(len, report.splitlines())) <= 100
    verdicts = re.findall(r"(?m)^   (Granted|Not granted|Impossible)", report)
    assert verdicts == ["Granted"] * 4 + ["Not granted", "Impossible"]
    for order in check_programs(text, report, 5000):
        assert (order[7], order[8], order[15]) == ("Salt", "Tidal", "All Together Now")
        assert "Small Hours" in order[:8] and order.index("Kindling") < order.index("Ember")

    # A cell is worked out in one way, and the count with that piece fixed in another.
    cell = check_grid(report)["Meridian"][11]
    assert cell == total_of(run(text + "request Test: Meridian is in slot 12\n")) > 0


def test_example_roster():
    text = EXAMPLE.read_text()
    without = run(re.sub(r"(?m)^roster:.*", "", text), "--samples", "2000")
    listed = "In only one piece (check the spelling): Wren\n"
    assert listed in without and run(text, "--samples", "2000") == without.replace(listed, "")

    misspelled = re.sub(r"(?m)^(piece (Ember|Meridian): .*)Ana", r"\1Anna", text)
    done = subprocess.run([PROGRAM], input=misspelled, text=True, capture_output=True)
    assert (done.returncode, done.stdout) == (2, ""), done
    assert done.stderr == 'running-orders: line 6: "Anna" isn\'t on the roster\n'


def test_cost_after_the_others():
    """That cost starts from the other granted requests, which isn't what withdrawing one leaves."""
    lines = EXAMPLE.read_text().splitlines(keepends=True)
    requests = [line for line in lines if line.startswith("request")]

    def total_without(*withdrawn):
        return total_of(run("".join(line for line in lines if line not in withdrawn)))

    report = run("".join(lines))
    costs = re.findall(r"After the others: .* leaving (\S+) of (\S+) orders", report)
    granted, refused = requests[:4], requests[4:]
    assert [(number(left), number(start)) for left, start in costs] == [
        (total_of(report), total_without(request, *refused)) for request in granted
    ]

    # Without request 1, request 5 is granted in its place.
    assert (number(costs[0][1]), total_without(granted[0])) == (23_651_700, 804_022)


SOLOS = "".join(f"piece P{piece}: D{piece}\n" for piece in range(16)) + "intermission after 8\n"


def test_the_most_orders():
    report = run(SOLOS)
    assert total_of(report) == math.factorial(16)
    assert all(row == [math.factorial(15)] * 16 for row in check_grid(report).values())


def test_percent():
    check_shares(EXAMPLE.read_text())

    # Every share is 6.25%, so rounding each to the nearest would sum to 96.
    check_shares(SOLOS)

    # P0 is in slot 8 only if the eight that follow it fill the second half: 1 order in 11,440.
    chain = "".join(f"rule: P{piece} is after P0\n" for piece in range(1, 9))
    assert check_shares(SOLOS + chain)["P0"][7:9] == ["0%", "-"]


def test_large_casts_and_many_requests():
    rng = random.Random(1)
    text = "intermission after 8\n"
    for piece in range(16):
        cast = [f"D{piece}-{dancer}" for dancer in range(500)] + [f"Lead {piece % 8}"]
        text += f"piece P{piece}: {', '.join(cast)}\n"
    pairs = [rng.sample(range(16), 2) for _ in range(48)]
    text += "".join(f"request Test: P{first} is before P{second}\n" for first, second in pairs)

    report = run(text)
    check_grid(report)
    verdicts = re.findall(r"(?m)^   (Granted|Not granted|Impossible)", report)
    assert len(verdicts) == 48 and set(verdicts) == {"Granted", "Not granted"}
    for order in check_programs(text, report, 3):
        for (first, second), verdict in zip(pairs, verdicts):
            assert (order.index(f"P{first}") < order.index(f"P{second}")) == (verdict == "Granted")


def test_large_roster():
    uncast = [f"Student {number}" for number in range(50_000)]
    roster = uncast + [f"D{piece}" for piece in range(16)]
    report = run(SOLOS + "".join(f"roster: {name}\n" for name in roster))
    first, *listed = report.split("\n\n")[0].splitlines()
    assert first.startswith("16 pieces, 16 dancers ") and max(map(len, listed)) <= 100
    assert " ".join(listed) == "On the roster but in no piece: " + ", ".join(sorted(uncast))


def test_long_titles():
    """Each has 100,000 pairs of quotes, side by side or one within another, and no cast."""
    titles = ['"a": ' * 100_000 + "b", '"a: ' * 100_000 + "c" + '"' * 100_000]
    report = run("".join(f'piece "{title}":\n' for title in titles), "--samples", "0")
    listed = report.split("\n\n")[0].splitlines()[1:]
    assert listed == [f"A piece with no cast: {title}" for title in titles]


def test_example_advice():
    before = resource.getrusage(resource.RUSAGE_CHILDREN)
    report = run(EXAMPLE.read_text())
    after = resource.getrusage(resource.RUSAGE_CHILDREN)
    assert after.ru_utime + after.ru_stime - before.ru_utime - before.ru_stime < 3
    assert section(report, "REQUESTS").endswith(
        " orders\n   Recasting would have to clear 1 clash:\n     Static and All Together Now: Ben"
    )


def test_recasting_large_casts():
    """Takes each listed dancer out of one of her two pieces, and runs the command again."""
    rng = random.Random(2)
    company = [f"D{dancer}" for dancer in range(4000)]
    casts = {f"P{piece}": set(rng.sample(company, 500)) for piece in range(16)}

    def typed():
        pieces = [f"piece {title}: {', '.join(sorted(cast))}\n" for title, cast in casts.items()]
        return "".join(pieces) + "intermission after 8\nrule: P3 opens the second half\n"

    report = run(typed())
    assert max(map(len, report.splitlines())) <= 100
    count, listed = re.search(r"(?s)clear (\S+) clashes:(.*)", report).groups()
    pairs = re.findall(r"(P\d+) and (P\d+): ([^P]*)", " ".join(listed.split()))
    clashes = []
    for first, second, names in pairs:
        assert names.strip().split(", ") == sorted(casts[first] & casts[second])
        clashes += [(dancer, first, second) for dancer in names.strip().split(", ")]

    assert len(pairs) == 14 and len(clashes) == number(count)
    for dancer, *pieces in clashes:
        casts[rng.choice(pieces)].discard(dancer)
    assert total_of(run(typed())) > 0


def test_advice_among_many_rules():
    """Makes each change that's offered in the file, and compares the count that it leaves."""
    harmless = "".join(f"rule: P{piece} is not in slot {piece + 1}\n" for piece in range(16)) * 20
    blamed = ["P0 closes the first half", "P1 is after P0", "P1 is in slots 1 to 6"]
    text = SOLOS + harmless + "".join(f"rule: {rule}\n{harmless}" for rule in blamed)

    def orders_with(old, new):
        return f"{total_of(run(text.replace(old, new))):,} orders"

    assert run(text).split("or the intermission.\n")[1].splitlines() == [
        "Recasting can't help, because of:",
        *[f"  rule: {rule}" for rule in blamed],
        *[f'Without the rule "{rule}": ' + orders_with(f"rule: {rule}", "") for rule in blamed],
        "With the intermission after slot 5: " + orders_with("after 8", "after 5"),
    ]


def test_lost_output():
    with open("/dev/full", "w") as full:
        done = subprocess.run([PROGRAM, EXAMPLE], stdout=full, stderr=subprocess.PIPE, text=True)
    assert done.returncode == 3 and "the report is incomplete" in done.stderr, done


def test_closed_pipe():
    reading, writing = os.pipe()
    os.close(reading)
    done = subprocess.run([PROGRAM, EXAMPLE], stdout=writing, stderr=subprocess.PIPE, text=True)
    os.close(writing)
    assert (done.returncode, done.stderr) == (-signal.SIGPIPE, ""), done


test_example()
test_example_roster()
test_cost_after_the_others()
test_the_most_orders()
test_percent()
test_large_casts_and_many_requests()
test_large_roster()
test_long_titles()
test_example_advice()
test_recasting_large_casts()
test_advice_among_many_rules()
test_lost_output()
test_closed_pipe()
