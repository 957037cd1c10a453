test "everything but the functions that involve errors stays as it was" {
  before = "// Keep.\r\nerror  A;\nfn   safe( n:Int )->Int\{ return ((n)) ; // é\n print(1); }  "
  after = " // Keep too.\nfn main( )\{quiet( );}"
  expect convert(script.load(before + `fn quiet(){try{safe(1);}catch{}}` + after)).text
    == before + "fn quiet() \{\n  \{\n    safe(1);\n  }\n}" + after
}

test "a call that can fail is removed if it can't be reached" {
  source = `error A; fn f() -> Int { throw A; } fn main() { return; print(f() + 1); }`
  expect convert(script.load(source)).text.ends_with("fn main() \{\n  return;\n}")
}

test "a function that would become too deep is named" {
  deep = `try {`.repeat(600) + "throw A;" + `} catch { rethrow; }`.repeat(600)
  expect convert(script.load("error A; fn f() \{ throw A; } fn main() \{ {deep} }")) fails Mistake {
    at: 29,
    message: "once it's converted, this nests more than 1000 levels deep",
  }
}
