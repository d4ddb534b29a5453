#!/usr/bin/env python3
"""Expects every mix of places to get a card within ten seconds, on one seed each.

    slow/mixes.py tmp/main [FIRST_SEED]

This takes about two minutes on four cores.
"""
import itertools
import os
import subprocess
import sys
import tempfile
import time
from concurrent.futures import ThreadPoolExecutor

PLACES = ["gutter", "hedge", "shed", "greenhouse", "pond", "cabbages", "tulips", "birdbath",
          "rain barrel", "doghouse"]
BELONGINGS = ["sock", "medal", "watch", "mitten"]

# The child whose thing went over the tree has one thing to find. The others have this many each.
OTHERS = [(), (1,), (2,), (1, 1), (1, 2), (1, 1, 1)]


def mixes():
    """Each mix has the places for each child. An empty place is left to the seed."""
    found = set()
    for counts in OTHERS:
        for places in itertools.permutations(PLACES + [""] * 4, 1 + sum(counts)):
            rest = iter(places[1:])
            others = [tuple(sorted(itertools.islice(rest, count))) for count in counts]
            found.add((places[:1], *sorted(others)))
    return sorted(found)


def seconds_for(seed, mix):
    lines = ["address: 14 Larch Avenue", "lost: C0, cap, 2000, tree"]
    belongings = iter(BELONGINGS)
    for child, places in enumerate(mix):
        lines.append(f"child: C{child}, 1990, 2010")
        lines += [f"lost: C{child}, {next(belongings)}, 2000, {place}".rstrip(", ")
                  for place in places]

    with tempfile.NamedTemporaryFile("w") as file:
        print("\n".join(lines), file=file, flush=True)
        start = time.monotonic()
        run = subprocess.run([sys.argv[1], str(seed), "--family", file.name],
                             capture_output=True, encoding="utf-8", timeout=10)

    wanted = [f"{place}, 2000<" for places in mix for place in places]
    assert run.returncode == 0 and all(words in run.stdout for words in wanted), (seed, mix)
    return time.monotonic() - start


seeds = itertools.count(int(sys.argv[2]) if len(sys.argv) > 2 else 0)
with ThreadPoolExecutor(os.cpu_count()) as pool:
    times = sorted(pool.map(seconds_for, seeds, mixes()))
print(f"{len(times)} mixes: median {times[len(times) // 2]:.2f} s, longest {times[-1]:.2f} s")
