// Inputs that are written by hand.

// A section that changes a file's only line.
pub fn edited(name: Str, line: Str = "two") -> Text {
  "diff --git a/{name} b/{name}\nindex 5626abf..f719efd 100644\n--- a/{name}\n+++ b/{name}\n"
    + "@@ -1 +1 @@\n-one\n+{line}\n"
}

pub fn renamed(old_name: Str, new_name: Str) -> Text {
  "diff --git a/{old_name} b/{new_name}\nsimilarity index 100%\n"
    + "rename from {old_name}\nrename to {new_name}\n"
}

// What a mail program might add to the archive, as a message and as its entry there.
pub const reply = "Message-ID: <reply@x.test>\n\nFine\n"
pub const reply_entry: Text = "From ann@x.test Thu Jan  7 08:00:00 2027\n{reply}\n"
