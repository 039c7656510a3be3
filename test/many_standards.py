#!/usr/bin/env python3
# Keys stay quick in the built program with a blank and 95 standards, under every fit. The limits
# leave room for a slow machine.
import json, random, time
from keyboard import run

random.seed(1)
ORDINARY = [(1.1**i, 3 / (1 + 100 / 1.1**i) + random.gauss(0, 0.02)) for i in range(95)]

# The search takes longest on noise, over the widest range of concentrations that's allowed.
HARDEST = [(10 ** (59.8 * i / 94 - 29.9), random.random()) for i in range(95)]


def seconds_per_key(standards, fit, keys):
    sheet = {
        "entries": [{"included": {"value": y}} for _, y in standards + [(0, 0)]],
        "roles": [{"standard": x} for x, _ in standards] + ["blank"],
        "fit": fit,
    }
    with open("plate.json", "w") as file:
        json.dump(sheet, file)
    start = time.time()
    run(("".join(keys) + "q").encode())
    return (time.time() - start) / len(keys)


for fit in ["line", "weighted_line", "logistic", "weighted_logistic"]:
    for name, standards in [("ordinary", ORDINARY), ("hardest", HARDEST)]:
        look = seconds_per_key(standards, fit, ["\x1b[C", "\t", "\x1b[D", "v"] * 50)
        change = seconds_per_key(standards, fit, ["xbubble\r", "u"] * 10)
        turn = seconds_per_key(standards, fit, ["t"] * 10)
        print(
            f"{fit}, {name}: {look * 1000:.1f} ms a key, {change * 1000:.1f} ms a change,"
            f" {turn * 1000:.1f} ms a turn"
        )
        assert look < 0.03 and change < 0.5 and turn < 0.5
