test "a name that's taken gets underscores before its number, and just its usual spelling is noted" {
  var namer = Namer(Set())
  expect namer.result_of("f1", 1) == "_f11"
  expect namer.result_of("f_1", 1) == "_f_11"
  expect namer.clashes.is_empty()
  expect namer.result_of("f", 11) == "_f__11"
  expect namer.clashes.keys() == ["_f11"]
}

test "only a stored result keeps away from a name that's to be avoided" {
  var namer = Namer(Set.of<Text>(["_answer1"]))
  expect namer.result_of("answer", 1) == "_answer_1"
  expect namer.result_of("answer", 2) == "_answer2"
  expect namer.variable("answer", 1) == "_answer1"
  expect namer.clashes.is_empty()
}
