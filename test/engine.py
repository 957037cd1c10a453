"""Runs a converted program from its text, as the new engine would. It shares nothing with unthrow.

It's written from README.md, and is strict: it has no `throw` or `try`, a variable ends with its
block, a function has to return its declared type, and a result or an error can only be taken apart
as what it is. It has no overflow and no division, which against_python.py doesn't need.
"""
import collections
import json
import operator
import re

Ok = collections.namedtuple("Ok", "value")
Err = collections.namedtuple("Err", "error")
Error = collections.namedtuple("Error", "kind values")
Jump = collections.namedtuple("Jump", "how what")  # A statement that goes on gives None instead.

TOKEN = re.compile(r'//.*|"(?:\\.|[^"\\])*"|\w+|->|[=!<>]=|\S')
TYPES = {"Int": int, "Bool": bool, "Text": str, "Unit": type(None)}

# Loosest first.
LEVELS = [["or"], ["and"], ["not"], ["==", "!=", "<", "<=", ">", ">="], ["+", "-"], ["*", "%"]]
OPERATORS = {"==": operator.eq, "!=": operator.ne, "<": operator.lt, "<=": operator.le,
             ">": operator.gt, ">=": operator.ge, "+": operator.add, "-": operator.sub,
             "*": operator.mul, "%": lambda a, b: a % abs(b) if a >= 0 else -(-a % abs(b))}


def checked(value, wanted):
    assert type(value) is wanted, f"{value!r} isn't {wanted.__name__}"
    return value


class Engine:
    """Reads each piece of code as a Python function of the variables that are in scope."""

    def __init__(self, text, builtins):
        self.tokens = collections.deque(token for token in TOKEN.findall(text) if not token.startswith("//"))
        self.functions, self.fields = dict(builtins), {}
        while self.tokens:
            if self.eat("error"):
                kind = self.next()
                self.fields[kind] = self.list(self.parameter) if self.tokens[0] == "(" else []
                self.demand(";")
            else:
                self.function()

    def next(self):
        return self.tokens.popleft()

    def eat(self, token):
        return self.tokens[0] == token and bool(self.next())

    def demand(self, *tokens):
        for token in tokens:
            assert self.eat(token), f"expected {token}, but found {self.tokens[0]}"

    def list(self, item):
        self.demand("(")
        items = []
        while not self.eat(")"):
            if items:
                self.demand(",")
            items.append(item())
        return items

    def parameter(self):
        name = self.next()
        self.demand(":")
        assert self.next() in TYPES
        return name

    def function(self):
        self.demand("fn")
        name, parameters = self.next(), self.list(self.parameter)
        returns = self.next() if self.eat("->") else "Unit"
        is_result = returns == "Result"
        if is_result:
            self.demand("<")
            returns = self.next()
            self.demand(">")
        body = self.block()

        def call(*arguments):
            jump = body(collections.ChainMap(dict(zip(parameters, arguments)))) or Jump("return", None)
            assert jump.how == "return", jump
            if not (is_result and type(jump.what) is Err):
                checked(checked(jump.what, Ok).value if is_result else jump.what, TYPES[returns])
            return jump.what

        self.functions[name] = call

    def block(self):
        self.demand("{")
        statements = []
        while not self.eat("}"):
            statements.append(self.statement())

        def run(outer):
            scope = outer.new_child()
            return next(filter(None, (statement(scope) for statement in statements)), None)

        return run

    def statement(self):
        if self.tokens[0] == "{":
            return self.block()
        if self.tokens[1] == ":":
            label = self.next()
            self.demand(":")
            body = self.block()
            return lambda scope: None if (jump := body(scope)) == Jump("break", label) else jump
        if self.eat("if"):
            condition, then = self.expression(), self.block()
            otherwise = self.statement() if self.eat("else") else lambda scope: None
            return lambda scope: then(scope) if checked(condition(scope), bool) else otherwise(scope)
        if self.eat("while"):
            return self.loop(self.expression(), self.block())
        statement = self.simple_statement()
        self.demand(";")
        return statement

    def loop(self, condition, body):
        def run(scope):
            while checked(condition(scope), bool):
                jump = body(scope)
                if jump == Jump("break", None):
                    break
                if jump and jump.how != "continue":
                    return jump

        return run

    def simple_statement(self):
        if self.tokens[0] in ("break", "continue"):
            jump = Jump(self.next(), None if self.tokens[0] == ";" else self.next())
            return lambda scope: jump
        if self.eat("return"):
            value = (lambda scope: None) if self.tokens[0] == ";" else self.expression()
            return lambda scope: Jump("return", value(scope))
        if self.tokens[1] == "(":
            call = self.operand()
            return lambda scope: (call(scope), None)[1]

        is_new, name = self.eat("let"), self.next()
        if is_new and self.eat(":"):
            self.demand("Error")
            return lambda scope: scope.update({name: None})
        self.demand("=")
        value = self.expression()

        def store(scope):
            owners = [variables for variables in scope.maps if name in variables]
            assert bool(owners) != is_new, f"{name} is hidden, or isn't in scope"
            (scope if is_new else owners[0])[name] = value(scope)

        return store

    def expression(self, level=0):
        if level == len(LEVELS):
            return self.operand()
        if LEVELS[level] == ["not"] and self.eat("not"):
            inner = self.expression(level)
            return lambda scope: not checked(inner(scope), bool)
        left = self.expression(level + 1)
        while self.tokens[0] in LEVELS[level]:
            left = self.binary(left, self.next(), self.expression(level + 1))
        return left

    def binary(self, left, symbol, right):
        if symbol == "and":
            return lambda scope: checked(left(scope), bool) and checked(right(scope), bool)
        if symbol == "or":
            return lambda scope: checked(left(scope), bool) or checked(right(scope), bool)
        return lambda scope: OPERATORS[symbol](first := left(scope), checked(right(scope), type(first)))

    def operand(self):
        if self.eat("-"):
            inner = self.operand()
            return lambda scope: -checked(inner(scope), int)
        if self.tokens[0] == "(":
            [inner] = self.list(self.expression)
            return inner
        name = self.next()
        if name in ("true", "false") or name[0] in '"0123456789':
            return lambda scope: json.loads(name)
        if self.tokens[0] == "(" or name[0].isupper():
            arguments = self.list(self.expression) if self.tokens[0] == "(" else []
            return lambda scope: self.apply(name, [argument(scope) for argument in arguments])
        return self.variable(name)

    def apply(self, name, values):
        if name == "Ok":
            return Ok(*values or [None])
        if name == "Err":
            return Err(checked(*values, Error))
        if name[0].isupper():
            assert len(values) == len(self.fields[name])
            return Error(name, values)
        return self.functions[name](*values)

    def variable(self, name):
        if self.eat("is"):
            kind = self.next()
            if kind == "Err":
                return lambda scope: {Err: True, Ok: False}[type(scope[name])]
            return lambda scope: checked(scope[name], Error).kind == kind
        if not self.eat("."):
            return lambda scope: scope[name]
        part = self.next()
        if part in ("value", "error"):
            return lambda scope: getattr(scope[name], part)
        self.demand(".")
        field = self.next()

        def read(scope):
            assert checked(scope[name], Error).kind == part
            return scope[name].values[self.fields[part].index(field)]

        return read
