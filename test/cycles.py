#!/usr/bin/env python3
"""Checks that cycles of calls don't make a script much slower to convert, whatever their shape.

Each script is timed against a copy that has no cycle, in which every call goes to one function that
can throw all of the errors. The times are the program's own, so a busy machine matters little.
"""
import itertools
import os
import random
import resource
import subprocess

# Each gives the pages that page i of n calls. Those that don't exist are left out.
SHAPES = {
    "back": lambda i, n: [i - 1],
    "forward and back": lambda i, n: [i + 1, i - 1],
    "ring": lambda i, n: [(i + 1) % n, (i - 1) % n],
    "back to the section before": lambda i, n: [i + 1, i - 4 if i % 3 == 1 else i],
    "back within a section": lambda i, n: [i + 1, i - 1 if i % 8 else i],
    "comb": lambda i, n: [i + 1, i - 1] if i % 20 else [i + 1, i + 20, i - 20],
    "grid": lambda i, n: [i + 1, i - 1, i + 20, i - 20],
}

LINKS = [
    "{call}",
    "try {{ check(c); }} catch Asked {{ {call} }}",
    "try {{ {call} }} finally {{ print(); }}",
    "try {{ {call} }} catch {{ print(); rethrow; }}",
    "try {{ {call} }} catch {{ throw {ours}; }}",
    "try {{ {call} }} catch {theirs} {{ throw {ours}; }}",
]

# Neither lets an error through, unless the script has many.
SHIELDS = ["try {{ {call} }} catch {{}}", "try {{ {call} }} catch {theirs} {{}}"]


def script(seed, shape, link, has_many_errors, has_cycles):
    draw = random.Random(seed)
    pages = 400 if has_many_errors else 6000
    errors = pages if has_many_errors else 1

    def calls(form, page, targets):
        return " ".join(
            f"if c == {to} {{ "
            + form.format(
                call=f"p{to}(0);" if has_cycles else "anything(0);",
                ours=f"E{page % errors}",
                theirs=f"E{to % errors}",
            )
            + " }"
            for to in targets
            if 0 <= to < pages
        )

    def in_some_order(items):
        return draw.choice([items, items[::-1], draw.sample(items, len(items))])

    # A page may also preview others, which makes cycles that no error goes round.
    shield = SHIELDS[0] if has_many_errors else draw.choice(SHIELDS)
    previews = draw.choice([lambda i: [], lambda i: [i - 2, i + 2], lambda i: [draw.randrange(pages)]])
    has_menu = draw.random() < 0.7 or not has_many_errors
    functions = []
    for i in range(pages):
        body = calls(shield, i, previews(i)) + calls(link, i, SHAPES[shape](i, pages))
        if i == 0 or has_many_errors:
            body += f" if c < 0 {{ throw E{i}; }}"
        if i == 0 and has_menu and has_cycles:
            body += " menu(0);"
        functions.append(f"fn p{i}(c: Int) {{ {body} }}")

    menu = calls(draw.choice([LINKS[0], shield]), 0, in_some_order(list(range(pages))))
    functions.insert(draw.choice([0, pages]), f"fn menu(c: Int) {{ {menu} }}")
    throws = " ".join(f"if c == {i} {{ throw E{i}; }}" for i in range(errors))
    return "\n".join(
        [f"error E{i};" for i in range(errors)]
        + ["error Asked; fn check(c: Int) { if c > 0 { throw Asked; } }"]
        + in_some_order(functions)
        + [f"fn anything(c: Int) {{ {throws} }} fn main() {{}}"]
    )


def seconds(text):
    before = resource.getrusage(resource.RUSAGE_CHILDREN)
    subprocess.run([os.environ["PROGRAM"], "-", "--program-only"], input=text.encode(),
                   stdout=subprocess.DEVNULL, check=True, timeout=60)
    after = resource.getrusage(resource.RUSAGE_CHILDREN)
    return after.ru_utime + after.ru_stime - before.ru_utime - before.ru_stime


# Every shape meets every link, half of the time with many errors.
for seed, (shape, link) in enumerate(itertools.product(SHAPES, LINKS)):
    case = (seed, shape, link, (seed + seed // len(LINKS)) % 2 == 0)
    without, taken = seconds(script(*case, has_cycles=False)), seconds(script(*case, has_cycles=True))
    assert taken < 5 * without + 0.2, f"{case} took {taken:.1f} s, and {without:.1f} s with no cycles"
