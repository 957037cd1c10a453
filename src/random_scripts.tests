// Makes up valid scripts whose functions call each other in cycles. Every handler prints its own
// number, and so does many an operand, so an error that goes astray or a change of order shows.
import random

table ValueType | spelling: Str | literal: Str {
  int           | "Int"         | "1"
  bool          | "Bool"        | "true"
  text          | "Text"        | `"t"`
}

// `variables` has the Ints that can be assigned to.
data Place {
  returns: ValueType?,
  variables: List<Text>,
  in_loop: Bool = false,
  in_handler: Bool = false,
  in_cleanup: Bool = false,
}

// `returns` has each function's type.
type ScriptWriter { rng: random.Rng, returns: List<ValueType?>, count: Int = 0 }

pub fn from_seed(seed: u64) -> Text {
  var writer = ScriptWriter {
    rng: random.new(seed),
    returns: [:int, :bool, :text, none, :int, none],
  }

  var text = "error A(n: Int); error B(t: Text, n: Int); error C;\n"
    + `fn say(n: Int) -> Int { print("say ", n); return n % 5; }`

  for index in 0..writer.returns.size {
    returns = writer.returns[index]
    place = Place { returns, variables: ["x"] }
    arrow: Text = if returns is some(type) { " -> {type.spelling}" } else { "" }
    text.add("\nfn f{index}(fuel: Int, x: Int){arrow} \{ print(\"f{index} \", x); ")
    text.add("if fuel == 0 \{ return {returns?.literal else ""}; } ")
    text.add(writer.statements(place, writer.rng.below(4)))
    text.add(if returns is none { "}" } else { "{writer.return_statement(place)} }" })
  }

  // Each function is called with handlers for everything, so that an error doesn't end the run.
  text.add("\nfn main() \{ let fuel = 3; let x = 2; ")
  for index in 0..writer.returns.size {
    text.add("try \{ f{index}(fuel, x); } catch A(n) \{ print(\"A\", n); } ")
    text.add(`catch B(t, n) { print("B", t, n); } catch C { print("C"); } `)
  }

  text + "{writer.statements(Place { returns: none, variables: ["x"] }, 2)}}"
}

fn ScriptWriter.fresh(edit self) -> Int {
  @count += 1
  @count
}

fn ScriptWriter.pick(edit self, words: Str) -> Text {
  choices = words.words().list()
  choices[@rng.below(choices.size)]
}

fn ScriptWriter.statements(edit self, outer: Place, depth: Int) -> Text {
  var text = "", place = outer
  for _ in 0..@rng.between(1, 3) {
    if @rng.chance(0.15) {
      name = "v{@fresh()}"
      text.add("let {name} = {@expression(:int, place, 2)}; ")
      place.variables.push(name)
    }

    text.add(
      if depth > 0 and @rng.chance(0.6) { @compound(place, depth - 1) } else { @simple(place) }
    )
    text.add(" ")
  }

  text
}

fn ScriptWriter.compound(edit self, place: Place, depth: Int) -> Text {
  condition = @expression(:bool, place, 2)
  match @rng.below(9) {
    0 => "if {condition} \{ {@statements(place, depth)}}"
    1 => "if {condition} \{ {@statements(place, depth)}} else if {@expression(:bool, place, 2)} "
      + "\{ {@statements(place, depth)}} else \{ {@statements(place, depth)}}"
    2 => {
      turns = "i{@fresh()}"
      body = @statements(Place { ..place, in_loop: true }, depth)
      test = if @rng.chance(0.3) { "true" } else { condition }
      "let {turns} = 0; while {test} \{ {turns} = {turns} + 1; if {turns} > 3 \{ break; } {body}}"
    }
    3 | 4 => @with_cleanup(place, depth)
    else => "try \{ {@statements(place, depth)}} {@handlers(place, depth)}"
  }
}

// Prints "open N" just before the `try`, and "close N" as its cleanup starts.
fn ScriptWriter.with_cleanup(edit self, place: Place, depth: Int) -> Text {
  number = @fresh()
  body = @statements(place, depth)
  handlers: Text = if @rng.chance(0.5) { @handlers(place, depth) } else { "" }
  cleanup = @statements(Place { ..place, in_loop: false, in_cleanup: true }, @rng.below(depth + 1))
  "print(\"open {number}\"); try \{ {body}} {handlers}"
    + "finally \{ print(\"close {number}\"); {cleanup}}"
}

fn ScriptWriter.handlers(edit self, outer: Place, depth: Int) -> Text {
  var text = "", kinds: List<Text> = ["A", "B", "C"]
  @rng.shuffle(edit kinds)
  kinds.truncate(@rng.below(4))
  if kinds.is_empty() or @rng.chance(0.4) { kinds.push("") }

  for kind in kinds {
    number = @fresh()
    var place = Place { ..outer, in_handler: true }
    fields: Text = match kind {
      _ if @rng.chance(0.3) => ""  // A handler needn't name its kind's fields.
      "A" => "(n{number})"
      "B" => "(t{number}, n{number})"
      else => ""
    }

    text.add("catch {kind}{fields} \{ print(\"handler {number}\"); ")
    if not fields.is_empty() {
      text.add("print{fields}; ")
      place.variables.push("n{number}")
    } else if kind is "A" | "B" {
      text.add(`print("unnamed fields"); `)
    }

    text.add("{if @rng.chance(0.6) { @statements(place, depth) } else { "" }}} ")
  }

  text
}

fn ScriptWriter.simple(edit self, place: Place) -> Text {
  number = @expression(:int, place, 3)
  leaving: Text = match @rng.below(12) {
    0 | 1 =>
      return "print({number}, {@expression(:text, place, 2)}, {@expression(:bool, place, 2)});"
    2 => return "{@variable(place)} = {number}; // a comment\n"
    3 => "throw A({number});"
    4 => "throw B({@expression(:text, place, 1)}, {number});"
    5 => "throw C;"
    6 if not place.in_cleanup => @return_statement(place)
    7 | 8 if place.in_loop => "{@pick("break continue")};"
    8 | 9 | 10 if place.in_handler => "rethrow;"
    else => return "{@call(@rng.below(@returns.size), place, 2)};"
  }

  if @rng.chance(0.3) { leaving } else { "if {@expression(:bool, place, 1)} \{ {leaving} }" }
}

fn ScriptWriter.return_statement(edit self, place: Place) -> Text {
  type = place.returns else return "return;"
  "return {@expression(type, place, 2)};"
}

fn ScriptWriter.variable(edit self, place: Place) -> Text {
  place.variables[@rng.below(place.variables.size)]
}

fn ScriptWriter.call(edit self, function: Int, place: Place, depth: Int) -> Text {
  "f{function}(fuel - 1, {@expression(:int, place, depth)})"
}

fn ScriptWriter.expression(edit self, type: ValueType, place: Place, depth: Int) -> Text {
  if depth == 0 or @rng.chance(0.2) {
    return match type {
      :int => @pick("2 -3 {@variable(place)} say({@fresh()}) say({@fresh()})")
      :bool => @pick("true false {@variable(place)}%2==0 say({@fresh()})<3")
      :text => @pick(`"a" "b\n"`)
    }
  }

  if @rng.chance(0.3) {
    functions =
      List.filled_by(@returns.size, index => index).filter(index => @returns[index] == type)
    return @call(functions[@rng.below(functions.size)], place, depth - 1)
  }

  (operands, operator): (ValueType, Text) = match (type, @rng.below(6)) {
    (:int, 0) => return "{@pick("- say")}({@expression(:int, place, depth - 1)})"
    (:int, 1) => return "length({@expression(:text, place, depth - 1)})"
    (:int, _) => (:int, if @rng.chance(0.03) { @pick("/ %") } else { @pick("+ - *") })
    (:bool, 0) => return "(not {@expression(:bool, place, depth - 1)})"
    (:bool, 1) => (:int, @pick("< <= > >= =="))
    (:bool, 2) => (:text, @pick("< == !="))
    (:bool, _) => (:bool, @pick("and or and or !="))
    (:text, 0 | 1) => return "to_text({@expression(:int, place, depth - 1)})"
    (:text, 2 | 3) => return @slice(place, depth - 1)
    (:text, _) => (:text, "+")
  }

  "(({@expression(operands, place, depth - 1)}) {operator} ({@expression(operands, place, depth - 1)}))"
}

// Any of the operands may throw. A slice that's out of range ends the run, so few of them are.
fn ScriptWriter.slice(edit self, place: Place, depth: Int) -> Text {
  text = @expression(:text, place, depth)
  start = @expression(:int, place, depth)
  end = @expression(:int, place, depth)
  if @rng.chance(0.05) { return "slice({text}, {start}, {end})" }
  "slice(\"héllo\" + {text}, ({start}) % 2 + 1, ({end}) % 2 + 4)"
}
