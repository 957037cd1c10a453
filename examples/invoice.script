// Builds the lines of an invoice, and copes with fields that are missing.
error Missing(field: Text);
error TooLong(size: Int);

// This can't fail, so it isn't touched.
fn bold(text: Text) -> Text { return "*" + text + "*"; }

fn lookup(field: Text) -> Text {
  print("looking up ", field);
  if field == "name" { return "Ada"; }
  if field == "notes" { return "Leave it with the neighbor"; }
  throw Missing(field);
}

fn fit(text: Text) -> Text {
  if length(text) > 12 { throw TooLong(length(text)); }
  return text;
}

// `quote` and `reply` call each other, so each can throw what the other can.
fn quote(field: Text, depth: Int) -> Text {
  if depth == 0 { return lookup(field); }
  return "> " + reply(field, depth - 1);
}

fn reply(field: Text, depth: Int) -> Text { return fit(quote(field, depth)); }

fn line(field: Text) -> Text {
  try {
    return bold(field) + ": " + quote(field, 1);
  } catch Missing(name) {
    return "(no " + name + ")";
  } catch {
    print("giving up on ", field);
    rethrow;
  }
}

// This handles every error, so it keeps its return type.
fn main() {
  try {
    print(line("name"));
    print(line("address"));
    print(line("notes"), line("never looked up"));
  } catch TooLong(size) {
    print("a line had ", size, " characters");
  }
}
