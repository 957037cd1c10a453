#!/usr/bin/env python3
"""Checks both of the built program's runs against Python's own exceptions.

The two runs share a parser and an interpreter, so they could agree and both be wrong. Each random
program here is written twice, as a script and in Python, and all three have to do the same. So does
the printed program, when engine.py runs it.
"""
import collections
import json
import os
import random
import subprocess
import sys

sys.dont_write_bytecode = True
import engine

KINDS = {"A": ["Int"], "B": ["Text", "Int", "Int"], "C": [], "D": ["Bool", "Text"]}
RETURNS = ["Int", "Text", "Bool", None]  # Function f0 returns an Int, and so on.
VARIABLES = {"Int": "x", "Text": "t", "Bool": "b"}
LITERALS = {"Int": ["1", "-2"], "Text": ['"a"', '"é\\t\\"\\\\"'], "Bool": ["true", "false"]}

# `caught` is Python's name for what the nearest handler caught. In a cleanup, a bare `raise` would
# throw the waiting error instead.
Place = collections.namedtuple("Place", "returns in_loop caught in_cleanup")


class PairWriter:
    """Writes statements as pairs: the script's code, and Python's. Expressions are alike in both."""

    def __init__(self, seed):
        self.random = random.Random(seed)
        self.count = 0

    def fresh(self):
        self.count += 1
        return self.count

    def fill(self, pattern, depth):
        """Puts a new expression in place of each type that the pattern has in braces."""
        first, *rest = pattern.split("{")
        holes = (part.split("}") for part in rest)
        return first + "".join(self.expression(type, depth) + after for type, after in holes)

    def call(self, returns, depth):
        return self.fill(f"f{RETURNS.index(returns)}(fuel - 1, {{Int}}, {{Text}}, {{Bool}})", depth)

    def expression(self, type, depth):
        choice = self.random.randrange(6) if depth else self.random.randrange(2)
        if choice == 0:
            return self.random.choice([VARIABLES[type]] + LITERALS[type])
        if choice == 1:
            shape = {"Int": "say({})", "Text": "to_text(say({}))", "Bool": "say({}) == 1"}[type]
            return shape.format(self.fresh())
        if choice == 2:
            return self.call(type, depth - 1)
        patterns = {
            "Int": ["{Int} + {Int}", "{Int} - {Int}", "-({Int})", "length({Text})"],
            "Text": ["{Text} + {Text}", "to_text({Int})",
                     'slice({Text} + "héllo", say({Int}), 3 + say({Int}))'],
            "Bool": ["{Int} < {Int}", "{Int} >= {Int}", "{Int} == {Int}", "{Text} <= {Text}",
                     "({Bool}) != ({Bool})", "not {Bool} and {Bool}", "{Bool} or {Bool} and {Bool}"],
        }
        return self.fill(self.random.choice(patterns[type]), depth - 1)

    def throw(self):
        kind = self.random.choice(list(KINDS))
        values = ", ".join(self.expression(type, 2) for type in KINDS[kind])
        error = f"{kind}({values})" if values else kind
        return f"throw {error};", f"raise {error}"

    def leave(self, returns):
        return alike(f"return {self.expression(returns, 2)}" if returns else "return")

    def block(self, depth, place):
        return join(*(self.statement(depth, place) for _ in range(self.random.randint(1, 2))))

    def statement(self, depth, place):
        choice = self.random.randrange(7) if depth else self.random.randrange(3)
        test = self.expression("Bool", 2)
        if choice == 0:
            type = self.random.choice(list(VARIABLES))
            return alike(f"{VARIABLES[type]} = {self.expression(type, 2)}")
        if choice == 1:
            exits = [self.throw(), self.throw()] + [self.leave(place.returns)] * (not place.in_cleanup)
            exits += [alike("break"), alike("continue")] * place.in_loop
            exits += [("rethrow;", f"raise {place.caught}")] * 3 * bool(place.caught)
            return nest(f"if {test}", f"if {test}", self.random.choice(exits))
        if choice == 2:
            calls = [self.call(None, 1), self.call(self.random.choice(RETURNS), 1)]
            return alike(self.random.choice(calls + [self.fill("print({Text}, {Bool}, {Int})", 1)]))
        if choice == 3:
            turns = f"i{self.fresh()}"
            heading = f"while {turns} < 3 and ({test})"
            body = join(alike(f"{turns} = {turns} + 1"), self.block(depth - 1, place._replace(in_loop=True)))
            return join((f"let {turns} = 0;", f"{turns} = 0"), nest(heading, heading, body))

        body = self.block(depth - 1, place)
        if self.random.random() < 0.5:
            body = join(body, self.throw())
        caught = f"e{self.fresh()}"
        handling = place._replace(caught=caught)
        parts = [nest("try", "try", body)]
        for kind in self.random.sample(list(KINDS), self.random.randint(0, 3)):
            parts.append(self.handler(kind, self.block(depth - 1, handling), caught))
        if self.random.random() < 0.4:
            parts.append(nest("catch", f"except Thrown as {caught}", self.block(depth - 1, handling)))
        if len(parts) == 1 or self.random.random() < 0.3:
            cleanup = self.block(depth - 1, place._replace(in_loop=False, in_cleanup=True))
            parts.append(nest("finally", "finally", join(alike(f'print("cleanup {caught}")'), cleanup)))
        return join(*parts)

    def handler(self, kind, body, caught="e"):
        number = self.fresh()
        title = f'"handler {number} of {kind}: "'
        if not KINDS[kind] or self.random.random() < 0.3:
            heading, note = f"catch {kind}", alike(f"print({title})")
        else:
            names = ", ".join(f"n{number}_{index}" for index in range(len(KINDS[kind])))
            heading, note = f"catch {kind}({names})", (f"print({title}, {names});", f"print({title}, *{caught}.args)")
        return nest(heading, f"except {kind} as {caught}", join(note, body))

    def program(self):
        parts = []
        for kind, types in KINDS.items():
            fields = ", ".join(f"field{index}: {type}" for index, type in enumerate(types))
            parts.append((f"error {kind}({fields});" if fields else f"error {kind};", f"class {kind}(Thrown): pass"))
        # `say` returns 0 or 1, so that every slice is in range.
        parts.append(("fn say(n: Int) -> Int { print(n); return n % 3 * (n % 3) % 3; }",
                      "def say(n): print(n); return n * n % 3"))
        for index, returns in enumerate(RETURNS):
            base = nest("if fuel == 0", "if fuel == 0", alike(f"return {VARIABLES.get(returns, '')}"))
            body = join(base, self.block(2, Place(returns, False, None, False)))
            if returns:
                body = join(body, self.leave(returns))
            arrow = f" -> {returns}" if returns else ""
            parts.append(nest(f"fn f{index}(fuel: Int, x: Int, t: Text, b: Bool){arrow}",
                              f"def f{index}(fuel, x, t, b)", body))
        calls = [alike('f3(2, 0, "", true)'), alike('print(f0(2, 1, "t", false), f1(2, 0, "", true))'),
                 alike('print(f2(2, 2, "u", false))')]
        self.random.shuffle(calls)

        # Only the last call's error may end the run.
        body = []
        for call in calls:
            body += [nest("try", "try", call)] + [self.handler(kind, alike("print()")) for kind in KINDS]
        return join(*parts, nest("fn main()", "def main()", join(*body, calls[0])))


def alike(statement):
    return statement + ";", statement


def nest(script_heading, python_heading, body):
    return f"{script_heading} {{ {body[0]} }}", f"{python_heading}:\n  " + body[1].replace("\n", "\n  ")


def join(*pairs):
    return "\n".join(script for script, _ in pairs), "\n".join(python for _, python in pairs)


class Thrown(Exception):
    pass


def builtins(lines):
    def show(*values):
        lines.append("| " + "".join(value if isinstance(value, str) else json.dumps(value) for value in values))

    return {"print": show, "length": len, "to_text": str, "slice": lambda text, start, end: text[start:end]}


def failure(kind, values):
    fields = ", ".join(json.dumps(value, ensure_ascii=False) for value in values)
    return f"failed with {kind}({fields})" if values else f"failed with {kind}"


def python_transcript(python):
    lines = []
    names = {"Thrown": Thrown, "true": True, "false": False, **builtins(lines)}
    exec(python, names)
    try:
        names["main"]()
        lines.append("finished")
    except Thrown as error:
        lines.append(failure(type(error).__name__, error.args))
    return "\n".join(lines)


def engine_transcript(report):
    program = report.partition("== Converted program ==\n")[2].partition("== Possible errors ==\n")[0]
    lines = []
    ending = engine.Engine(program, builtins(lines)).functions["main"]()
    lines.append(failure(*ending.error) if type(ending) is engine.Err else "finished")
    return "\n".join(lines)


seen = collections.Counter()
for seed in range(500):
    script, python = PairWriter(seed).program()
    expected = python_transcript(python)
    result = subprocess.run([os.environ["PROGRAM"], "-"], input=script, capture_output=True, encoding="utf-8")
    runs = f"== Original run ==\n{expected}\n\n== Converted run ==\n{expected}\n\n"
    assert result.returncode == 0 and runs in result.stdout, f"seed {seed}: {result.stderr}\n{script}"
    assert engine_transcript(result.stdout) == expected, f"seed {seed}, on engine.py:\n{script}"

    for kind in KINDS:
        seen[f"caught {kind}"] += expected.count(f" of {kind}: ")
        seen[f"escaped {kind}"] += f"failed with {kind}" in expected
    seen["cleanups"] += expected.count("| cleanup ")
    seen["finished"] += expected.endswith("finished")

assert all(seen[f"caught {kind}"] > 500 for kind in KINDS) and min(seen.values()) > 20, seen
assert seen["cleanups"] > 1000, seen
