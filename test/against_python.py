#!/usr/bin/env python3
"""Checks both of the built program's runs against Python's own exceptions.

The two runs share a parser and an interpreter, so they could agree and both be wrong. Each random
program here is written twice, as a script and in Python, and all three have to do the same.
"""
import os
import random
import subprocess

KINDS = ["A", "B", "C"]
FUNCTIONS = 4


class Writer:
    """Writes statements as pairs: the script's code, and Python's. Expressions are alike in both."""

    def __init__(self, seed):
        self.random = random.Random(seed)
        self.count = 0

    def fresh(self):
        self.count += 1
        return self.count

    def expression(self, depth):
        choice = self.random.randrange(5) if depth else self.random.randrange(2)
        if choice == 0:
            return self.random.choice(["x", "1", "-2"])
        if choice == 1:
            return f"say({self.fresh()})"
        if choice == 2:
            return f"f{self.random.randrange(FUNCTIONS)}(fuel - 1, {self.expression(depth - 1)})"
        operator = self.random.choice("+-")
        return f"{self.expression(depth - 1)} {operator} {self.expression(depth - 1)}"

    def condition(self):
        tests = [f"{self.expression(1)} {self.random.choice(['<', '>=', '=='])} {self.expression(1)}"
                 for _ in range(3)]
        return self.random.choice(["{}", "not {} and {}", "{} or {} and {}"]).format(*tests)

    def block(self, depth, in_loop, in_handler):
        pairs = [self.statement(depth, in_loop, in_handler) for _ in range(self.random.randint(1, 2))]
        return join(*pairs)

    def statement(self, depth, in_loop, in_handler):
        choice = self.random.randrange(6) if depth else self.random.randrange(2)
        value, test = self.expression(2), self.condition()
        thrown = f"{self.random.choice(KINDS)}({value})"
        if choice == 0:
            return f"x = {value};", f"x = {value}"
        if choice == 1:
            exits = [(f"throw {thrown}", f"raise {thrown}")] * 2 + [(f"return {value}",) * 2]
            exits += [("break",) * 2, ("continue",) * 2] * in_loop + [("rethrow", "raise")] * 3 * in_handler
            script, python = self.random.choice(exits)
            return nest(f"if {test}", f"if {test}", (script + ";", python))
        if choice == 2:
            turns = f"i{self.fresh()}"
            heading, step = f"while {turns} < 3 and ({test})", f"{turns} = {turns} + 1"
            body = join((step + ";", step), self.block(depth - 1, True, in_handler))
            return join((f"let {turns} = 0;", f"{turns} = 0"), nest(heading, heading, body))

        body = self.block(depth - 1, in_loop, in_handler)
        if self.random.random() < 0.5:
            body = join(body, (f"throw {thrown};", f"raise {thrown}"))
        parts = [nest("try", "try", body)]
        for kind in self.random.sample(KINDS, self.random.randint(1, 2)):
            number = self.fresh()
            note = f'print("handler {number}: ", n{number});', f'show("handler {number}: ", e.args[0])'
            body = join(note, self.block(depth - 1, in_loop, True))
            parts.append(nest(f"catch {kind}(n{number})", f"except {kind} as e", body))
        if self.random.random() < 0.4:
            parts.append(nest("catch", "except Thrown", self.block(depth - 1, in_loop, True)))
        return join(*parts)

    def program(self):
        parts = [(f"error {kind}(n: Int);", f"class {kind}(Thrown): pass") for kind in KINDS]
        parts.append(("fn say(n: Int) -> Int { print(n); return n % 3; }",
                      "def say(n): show(n); return n % 3"))
        for index in range(FUNCTIONS):
            base = "if fuel == 0 { return x; }", "if fuel == 0: return x"
            body = join(base, self.block(2, False, False), ("return x;", "return x"))
            parts.append(nest(f"fn f{index}(fuel: Int, x: Int) -> Int", f"def f{index}(fuel, x)", body))
        call = "print(f0(2, 1), f1(2, 0));", "show(f0(2, 1), f1(2, 0))"
        return join(*parts, nest("fn main()", "def main()", call))


def nest(script_heading, python_heading, body):
    return f"{script_heading} {{ {body[0]} }}", f"{python_heading}:\n  " + body[1].replace("\n", "\n  ")


def join(*pairs):
    return "\n".join(script for script, _ in pairs), "\n".join(python for _, python in pairs)


class Thrown(Exception):
    pass


def transcript(python):
    lines = []
    names = {"Thrown": Thrown, "show": lambda *values: lines.append("| " + "".join(map(str, values)))}
    exec(python, names)
    try:
        names["main"]()
        lines.append("finished")
    except Thrown as error:
        lines.append(f"failed with {type(error).__name__}({error.args[0]})")
    return "\n".join(lines)


handled = 0
for seed in range(500):
    script, python = Writer(seed).program()
    expected = transcript(python)
    handled += expected.count("handler")
    result = subprocess.run([os.environ["PROGRAM"], "-"], input=script, capture_output=True, text=True)
    runs = f"== Original run ==\n{expected}\n\n== Converted run ==\n{expected}\n\n"
    assert result.returncode == 0 and runs in result.stdout, f"seed {seed}: {result.stderr}\n{script}"

assert handled > 500, f"only {handled} errors reached a handler"
