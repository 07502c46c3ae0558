const head = "diff --git a/a.c b/a.c\nindex 5626abf..f719efd 100644\n--- a/a.c\n+++ b/a.c\n"
const edited = head + "@@ -1 +1 @@\n-one\n+two\n"
const modes = "old mode 100644\nnew mode 100755\n"

const binary = """
  diff --git a/logo.png b/logo.png
  index bdc955b7b2e610ad5a72302b139a2e6cb325519a..8835708590a9afa236e1bbad18df9d23de82ccd3 100644
  GIT binary patch
  literal 2
  JcmZQz0ssI600RI3

  literal 2
  JcmZQz1ONa700IC2


  """

fn moved(written: Str, word: Str, old_name: Str, new_name: Str) -> Text {
  "diff --git {written}\nsimilarity index 90%\n{word} from {old_name}\n{word} to {new_name}\n"
}

fn names(patch: [u8]) -> List<Text> {
  parse(patch).flat_map(section => section.paths()).map(path => Text(path))
}

fn check_refused(patch: [u8], line_number: Int, problem: Problem) {
  _ = parse(patch) catch e {
    expect e == InvalidPatch { line_number, problem }
    return
  }

  panic("the patch was accepted")
}

test "a patch is split into its sections, and an empty one has none" {
  added = "diff --git a/e b/e\nnew file mode 100644\nindex 0000000..e69de29\n"
  deleted = """
    diff --git a/z b/z
    deleted file mode 100644
    index 23e2a05..0000000
    --- a/z
    +++ /dev/null
    @@ -1 +0,0 @@
    -gone

    """

  texts = [added, edited, "diff --git a/run b/run\n{modes}", deleted]
  expect parse(texts.join("")).map(section => section.text.utf8_lossy()) == copy texts[..]
  expect names(texts.join("")) == ["e", "a.c", "run", "z"]
  expect names("").is_empty()
}

test "a name may have spaces, or be in git's quotes" {
  (written, name) = each(
    ("a/x b/run.sh b/x b/run.sh", "x b/run.sh"),
    ("a/ x  b/ x ", " x "),
    (`"a/caf\303\251 \"x\"" "b/caf\303\251 \"x\""`, `café "x"`),
    ("a/café b/café", "café"),
    ("a/\u{feff}x\u{a0} b/\u{feff}x\u{a0}", "\u{feff}x\u{a0}"),
    ("a/./d//x b/./d//x", "d/x"),
  )

  expect names("diff --git {written}\n{modes}") == [Text(name)]
  expect names(edited.replace("a.c\n+++ b/a.c", "a.c\t\n+++ b/a.c\t").replace("a.c", "my a.c"))
    == ["my a.c"]
}

test "a rename changes the old name and then the new, and a copy only the new" {
  contents = each("", modes, "--- a/x\n+++ b/y\n@@ -1 +1 @@\n-a\n+b\n")
  expect names(moved("a/x b/y", "rename", "x", "y") + contents) == ["x", "y"]
  expect names(moved("a/x b/y", "copy", "x", "y") + contents) == ["y"]
}

test "a rename's own lines say where its old name ends" {
  expect names(moved("a/x b/y b/z", "rename", "x", "y b/z")) == ["x", "y b/z"]
  expect names(moved("a/x b/y b/z", "rename", "x b/y", "z")) == ["x b/y", "z"]
  expect names(moved("a/x b/x b/x b/x", "rename", "x", "x b/x b/x")) == ["x", "x b/x b/x"]
  expect names(moved(`"a/\303\251 r" b/r 2`, "rename", `"\303\251 r"`, "r 2")) == ["é r", "r 2"]
  expect names(moved(`a/r 2 "b/\303\251 r"`, "rename", "r 2", `"\303\251 r"`)) == ["r 2", "é r"]
}

test "a rename or a copy that doesn't add up is refused" {
  word = each("rename", "copy")
  check_refused(
    moved(each("x y", "a/z b/y", "a/x b/z", "a/x", "a/x b/x"), word, "x", "y"),
    1,
    :bad_names,
  )
  check_refused(moved("a/x b/y", word, "a/x", "b/y"), 1, :bad_names)
  check_refused(moved("a/../x b/y", word, "../x", "y"), 1, :bad_path)
  check_refused(moved("a/x b/y", word, "x", "y") + "rename from z\nrename to y\n", 5, :stray_line)
  check_refused("diff --git a/x b/y\nrename from x\ncopy to y\n", 3, :stray_line)
  check_refused("diff --git a/x b/y\n{word} from x\n", 2, :unfinished)
}

test "a binary file counts, with or without its contents" {
  named = "diff --git a/b b/b\nindex daa8f61..10f50c4 100644\nBinary files a/b and b/b differ\n"
  expect names(binary + named + binary.replace("literal", "delta") + edited)
    == ["logo.png", "b", "logo.png", "a.c"]
  check_refused(named + "@@ -1 +1 @@\n x\n", 4, :stray_line)
}

test "a binary file's contents are refused if they're cut short, or have other lines" {
  check_refused(binary[..binary.size - 1], 8, :unfinished)
  check_refused(binary.replace("JcmZQz0ssI600RI3", each("junk", "JcmZQz", "+a")), 5, :stray_line)
  check_refused(binary.replace("patch\n", "patch\njunk\n"), 4, :stray_line)
  check_refused(binary + each("\n", "junk\n", "literal 0\n"), 10, :stray_line)
}

test "a hunk's lines may hold anything" {
  hunk = each(
    concat(["@@ -1,2 +1,3 @@\n--- a/x\n+++ b/x\n+diff --git a/x b/x\n @@ -1 +1 @@\n"]),
    concat(["@@ -1 +1 @@ int f() @@ x\r\n-a\r\n+b\rdiff --git a/x b/x\r\n"]),
    concat(["@@ -1 +1 @@\n-a\n\\ No newline at end of file\n+b\n\\ No newline at end of file\n"]),
    concat(["@@ -1,2 +1,2 @@\n\n-a\n+b\n@@ -9,0 +10 @@\n+c\n"]),
    concat(["@@ -0,0 +1 @@\n+caf", [0xe9, 0, 0xff], "\n"]),
  )

  text = concat([head, hunk])
  expect parse(text) == [Section { path: FilePath.parse("a.c"), text }]
}

test "text before the first section is refused" {
  before = each("commit 5d41402\n", "\n", "\u{feff}", "a.c\n", "diff --cc a.c\n", "\u{1b}[1m")
  check_refused(before + edited, 1, :text_before)
}

test "a line that doesn't belong is refused by its number" {
  stray = each("junk\n", "diff --cc b.c\n", "@@ -1 +x @@\n", "@@ -1 +1\n")
  check_refused(edited + edited + stray + edited, 15, :stray_line)
  check_refused(edited.replace("index", stray + "index"), 2, :stray_line)
  check_refused(edited.replace("+++", stray + "+++"), 4, :stray_line)
  check_refused(edited.replace("-one", "one"), 6, :stray_line)
  check_refused(edited + each("\n", modes), 8, :stray_line)
  check_refused(edited + "\\ No newline\n\\ No newline\n", 9, :stray_line)
}

test "names without git's prefixes, or that disagree, are refused" {
  written = each("a.c a.c", "i/a.c w/a.c", "b/a.c a/a.c", "a/a.c b/b.c", "a/a.c", "a/a.c b/a.c\r")
  check_refused("{edited}diff --git {written}\n{modes}", 8, :bad_names)
  check_refused(edited.replace("--- a/a.c", each("--- a.c", "--- a/b.c")), 3, :bad_names)
  check_refused(edited.replace("+++ b/a.c", each("+++ a/a.c", "+++ b/b.c")), 4, :bad_names)
}

test "a name that isn't a file in the project is refused" {
  name = each("../x", "/etc/x", "d/", "", ".", "x\ty")
  check_refused("diff --git a/{name} b/{name}\n{modes}", 1, :bad_path)
}

test "a hunk with more or fewer lines than its header says is refused" {
  lines = each("", "-a\n", "-a\n-b\n+c\n", "-a\n+b\n+c\n", " a\n b\n", " a\n--- a/x\n+++ b/x\n")
  check_refused(
    "{head}@@ -1 +1 @@\n{lines}{each("", edited, "@@ -9 +9 @@\n x\n")}",
    5,
    :wrong_count,
  )
  check_refused("{head}@@ -1,{Int.max_value()} +1 @@\n x\n", 5, :wrong_count)
}

test "a patch that's cut anywhere in a section with one hunk is refused" {
  size = each(1..edited.size)
  expect parse(edited + edited[..size]) fails InvalidPatch { .. }
  check_refused(edited[..edited.size - 1], 7, :no_newline)
  check_refused(head, 4, :unfinished)
  check_refused("diff --git a/x b/x\nold mode 100644\n", 2, :unfinished)
}

test "no damage makes the parser panic, or blame a line that isn't there" (
  at: u16,
  removed: u8,
  added: List<u8>,
) {
  whole = (edited + moved("a/x b/y", "rename", "x", "y") + modes + binary).bytes
  start = Int(at) % whole.size
  patch = concat([whole[..start], added, whole[min(start + Int(removed) % 8, whole.size)..]])
  _ = parse(patch) catch e {
    expect 1 <= e.line_number <= patch.lines().size
    return
  }
}
