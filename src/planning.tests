const owners_text = """
  *.c   ann@x.test
  db/   bob@x.test cy@x.test
  *.sql cy@x.test
  """

fn sent(name: Str, kind: Kind, id: Str) -> Sent {
  Sent { to: Reviewer.parse("{name}@x.test") else panic("a test's address is valid"), kind, id }
}

// Returns a line for each letter, and then one for each unowned file.
fn outline(names: [Str], history: [Sent] = [], author: Str = "me") -> List<Text> {
  paths = names.map(name => FilePath.parse(name))
  planned = plan(owners.parse(owners_text), paths, history, Reviewer.parse("{author}@x.test"))
  letters = planned.letters.map(letter => {
    "{letter.kind} {letter.to} [{letter.files.map(path => Text(path)).join(", ")}] {letter.first_id else "new"}"
  })

  letters + planned.unowned.map(
    file => "unowned {file.path} [{file.released.map(owner => Text(owner)).join(", ")}]"
  )
}

test "each owner is asked about their own files, and the rest are unowned" {
  expect outline(["a.c", "db/b.c", "db/c.sql", "d.txt"]) == [
    "request ann@x.test [a.c] new",
    "request bob@x.test [db/b.c] new",
    "request cy@x.test [db/b.c, db/c.sql] new",
    "unowned d.txt []",
  ]
}

test "a rerun refers to each reviewer's first message, and a newcomer starts a thread" {
  history = [sent("cy", :request, "1"), sent("ann", :request, "2"), sent("ann", :request, "3")]
  expect outline(["a.c", "db/b.c"], history) == [
    "request ann@x.test [a.c] 2",
    "request bob@x.test [db/b.c] new",
    "request cy@x.test [db/b.c] 1",
  ]
}

test "a reviewer with no files left is released, once" {
  asked = sent("ann", :request, "1")
  expect outline([], [asked]) == ["release ann@x.test [] 1"]
  expect outline([], [asked, sent("ann", :release, "2")]).is_empty()
}

test "a released reviewer isn't asked again, and a file that's theirs alone is unowned" {
  history = [sent("cy", :request, "1"), sent("cy", :release, "2")]
  expect outline(["db/b.c", "c.sql"], history)
    == ["request bob@x.test [db/b.c] new", "unowned c.sql [cy@x.test]"]
}
