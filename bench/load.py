"""Times builds on gift exchange lists, and checks that they all print the same.

Usage: python3 bench/load.py PROGRAM...

Each list is asked for its total, for three pairs and for --all. There are a hundred lists of 22 to
26 people, of which three in four are made of households, and single lists of 28, 30 and 32.
"""
import collections
import random
import subprocess
import sys
import tempfile
import time


def households(size, rng):
    """Anyone may be drawn but one's own household, and last year's recipient."""
    homes = []
    while len(homes) < size:
        homes += [len(homes)] * rng.randint(1, 5)
    homes = rng.sample(homes[:size], size)

    last_year = list(range(size))
    while any(homes[person] == homes[drawn] for person, drawn in enumerate(last_year)):
        rng.shuffle(last_year)
    return [
        [other for other in range(size) if homes[other] != homes[person] and other != drawn]
        for person, drawn in enumerate(last_year)
    ]


def scattered(size, rng):
    """A third to a half of the others may be drawn."""
    return [
        rng.sample(
            [other for other in range(size) if other != person],
            rng.randint((size + 1) // 3, (size - 1) // 2),
        )
        for person in range(size)
    ]


def runs(folder):
    """Writes the lists, and yields a label and the arguments for each run."""
    rng = random.Random(1)
    lists = [("22-26", 22 + k % 5, scattered if k % 4 == 3 else households) for k in range(100)]
    lists += [(size, size, kind) for size in (28, 30, 32) for kind in (households, scattered)]
    for number, (sizes, size, kind) in enumerate(lists):
        choices = kind(size, rng)
        path = f"{folder}/{number}"
        with open(path, "w") as file:
            for person, allowed in enumerate(choices):
                print(f"Guest{person}:", ", ".join(f"Guest{k}" for k in allowed), file=file)

        pairs = [f"Guest{k}:Guest{rng.choice(choices[k])}" for k in rng.sample(range(size), 3)]
        for question, words in ("total", []), ("pairs", pairs), ("all", ["--all"]):
            yield f"{sizes} {kind.__name__} {question}", [path, *words]


def main(programs):
    seconds = collections.defaultdict(lambda: [0.0] * len(programs))
    with tempfile.TemporaryDirectory() as folder:
        for label, words in runs(folder):
            outputs = set()
            for k, program in enumerate(programs):
                start = time.perf_counter()
                outputs.add(subprocess.check_output([program, *words]))
                seconds[label][k] += time.perf_counter() - start
            if len(outputs) > 1:
                sys.exit(f"the programs disagree on {label}")

    seconds["the whole load"] = [sum(column) for column in zip(*seconds.values())]
    for label, row in seconds.items():
        print(f"{label:24}", *(f"{1000 * each:10.1f} ms" for each in row))


if __name__ == "__main__":
    main(sys.argv[1:])
