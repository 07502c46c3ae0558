// Patches and archives that are written by hand. The mail is as earlier builds wrote it, and shows
// that their archives still open. So this file mustn't use the program's own code.
import codec

// A section that changes a file's only line.
pub fn edited(name: Str, line: Str = "two", hash: Str = "f719efd") -> Text {
  "diff --git a/{name} b/{name}\nindex 5626abf..{hash} 100644\n--- a/{name}\n+++ b/{name}\n"
    + "@@ -1 +1 @@\n-one\n+{line}\n"
}

pub fn renamed(old_name: Str, new_name: Str) -> Text {
  "diff --git a/{old_name} b/{new_name}\nsimilarity index 100%\n"
    + "rename from {old_name}\nrename to {new_name}\n"
}

// What a mail program might add to the archive, as a message and as its entry there.
pub const reply = "Message-ID: <reply@x.test>\n\nFine\n"
pub const reply_entry: Text = "From ann@x.test Thu Jan  7 08:00:00 2027\n{reply}\n"

// The archive's entry for a first request to NAME@x.test. `number` gives its time and its id.
pub fn request(number: Int, name: Str, file: Str, change: Str = "fix") -> Text {
  """
    From me@x.test Thu Jan  7 12:58:0{number} 2027
    Date: Thu, 07 Jan 2027 12:58:0{number} +0000
    From: me@x.test
    To: {name}@x.test
    Subject: [review] {change}
    Message-ID: <m{number}@x.test>
    X-Review-Change: {change}
    X-Review-Reviewer: {name}@x.test
    X-Review-Kind: request
    MIME-Version: 1.0
    Content-Type: text/plain; charset=us-ascii
    Content-Transfer-Encoding: 7bit

    Please review your files in {change}:

      {file}


    """
}

// The entry for a release notice about "fix", which replies to the request before it.
pub fn release(number: Int, name: Str) -> Text {
  """
    From me@x.test Thu Jan  7 12:58:0{number} 2027
    Date: Thu, 07 Jan 2027 12:58:0{number} +0000
    From: me@x.test
    To: {name}@x.test
    Subject: Re: [review] fix
    Message-ID: <m{number}@x.test>
    X-Review-Change: fix
    X-Review-Reviewer: {name}@x.test
    X-Review-Kind: release
    In-Reply-To: <m{number - 1}@x.test>
    References: <m{number - 1}@x.test>
    MIME-Version: 1.0
    Content-Type: text/plain; charset=us-ascii
    Content-Transfer-Encoding: 7bit

    You no longer own any file in fix, so you're released from its review.
    You won't get any more requests for it.


    """
}

pub const ann_request: Text = request(1, "ann", "a.c")
pub const ann_release: Text = release(2, "ann")

// A pending.json that holds such a request. `offset` is where its entry belongs in sent.mbox.
pub fn held_request(
  number: Int,
  name: Str,
  file: Str,
  offset: Int,
  change: Str = "fix",
  is_confirmed: Bool = false,
) -> Text {
  entry = request(number, name, file, change)
  (_, some(message)) = entry.trim_suffix("\n").cut('\n') else panic("an entry has a separator")
  """
    \{"outgoing": \{"sender": "me@x.test", "to": "{name}@x.test",
    "date": "2027-01-07T12:58:0{number}Z", "text": "{message.replace("\n", `\n`)}"},
    "offset": {offset}, "is_confirmed": {is_confirmed}}
    """
}

// The entry for a first request from lead@x.test, with a patch. A damaged one lacks its last line.
pub fn patch_request(number: Int, name: Str, paths: [Str], is_damaged: Bool = false) -> Text {
  whole = paths.map(path => edited(path)).join("")
  encoded = codec.base64(if is_damaged { whole.trim_suffix("+two\n") } else { whole[..] })
  lines = encoded.bytes.chunks(76).map(line => line.utf8_lossy()).join("\n")
  listed = paths.map(path => "  {path}\n").join("")
  """
    From lead@x.test Thu Jan  7 12:58:0{number} 2027
    Date: Thu, 07 Jan 2027 12:58:0{number} +0000
    From: lead@x.test
    To: {name}@x.test
    Subject: [review] fix
    Message-ID: <m{number}@x.test>
    X-Review-Change: fix
    X-Review-Reviewer: {name}@x.test
    X-Review-Kind: request
    MIME-Version: 1.0
    Content-Type: multipart/mixed; boundary="=_b{number}"

    --=_b{number}
    Content-Type: text/plain; charset=us-ascii
    Content-Transfer-Encoding: 7bit

    Please review your files in fix:

    {listed}
    --=_b{number}
    Content-Type: text/x-patch
    Content-Transfer-Encoding: base64
    Content-Disposition: attachment; filename="review.patch"

    {lines}
    --=_b{number}--


    """
}

// Requests to Ann, Bob and Cy, and then a follow-up to Ann. Only hers have patches.
pub const marked_threads = """
  From me@x.test Thu Jan  7 12:58:01 2027
  Date: Thu, 07 Jan 2027 12:58:01 +0000
  From: me@x.test
  To: ann@x.test
  Subject: [review] fix
  Message-ID: <m1@x.test>
  X-Review-Change: fix
  X-Review-Reviewer: ann@x.test
  X-Review-Kind: request
  MIME-Version: 1.0
  Content-Type: multipart/mixed; boundary="=_b1"

  --=_b1
  Content-Type: text/plain; charset=us-ascii
  Content-Transfer-Encoding: 7bit

  Please review your files in fix:

    a.c
    b.c
    c.c

  --=_b1
  Content-Type: text/x-patch
  Content-Transfer-Encoding: base64
  Content-Disposition: attachment; filename="review.patch"

  ZGlmZiAtLWdpdCBhL2EuYyBiL2EuYwppbmRleCA1NjI2YWJmLi5mNzE5ZWZkIDEwMDY0NAotLS0g
  YS9hLmMKKysrIGIvYS5jCkBAIC0xICsxIEBACi1vbmUKK3R3bwpkaWZmIC0tZ2l0IGEvYi5jIGIv
  Yi5jCmluZGV4IDU2MjZhYmYuLjJiZGY2N2EgMTAwNjQ0Ci0tLSBhL2IuYworKysgYi9iLmMKQEAg
  LTEgKzEgQEAKLW9uZQordGhyZWUKZGlmZiAtLWdpdCBhL2MuYyBiL2MuYwppbmRleCA1NjI2YWJm
  Li5mNzE5ZWZkIDEwMDY0NAotLS0gYS9jLmMKKysrIGIvYy5jCkBAIC0xICsxIEBACi1vbmUKK3R3
  bwo=
  --=_b1--

  From me@x.test Thu Jan  7 12:58:02 2027
  Date: Thu, 07 Jan 2027 12:58:02 +0000
  From: me@x.test
  To: bob@x.test
  Subject: [review] fix
  Message-ID: <m2@x.test>
  X-Review-Change: fix
  X-Review-Reviewer: bob@x.test
  X-Review-Kind: request
  MIME-Version: 1.0
  Content-Type: text/plain; charset=us-ascii
  Content-Transfer-Encoding: 7bit

  Please review your files in fix:

    db/u.sql

  From me@x.test Thu Jan  7 12:58:03 2027
  Date: Thu, 07 Jan 2027 12:58:03 +0000
  From: me@x.test
  To: cy@x.test
  Subject: [review] fix
  Message-ID: <m3@x.test>
  X-Review-Change: fix
  X-Review-Reviewer: cy@x.test
  X-Review-Kind: request
  MIME-Version: 1.0
  Content-Type: text/plain; charset=us-ascii
  Content-Transfer-Encoding: 7bit

  Please review your files in fix:

    doc/r.md

  From me@x.test Thu Jan  7 12:58:04 2027
  Date: Thu, 07 Jan 2027 12:58:04 +0000
  From: me@x.test
  To: ann@x.test
  Subject: Re: [review] fix
  Message-ID: <m4@x.test>
  X-Review-Change: fix
  X-Review-Reviewer: ann@x.test
  X-Review-Kind: request
  In-Reply-To: <m1@x.test>
  References: <m1@x.test>
  MIME-Version: 1.0
  Content-Type: multipart/mixed; boundary="=_b4"

  --=_b4
  Content-Type: text/plain; charset=us-ascii
  Content-Transfer-Encoding: 7bit

  There's a new push to fix. Your files to review are now:

    a.c (unchanged)
    b.c (changed)

  --=_b4
  Content-Type: text/x-patch
  Content-Transfer-Encoding: base64
  Content-Disposition: attachment; filename="review.patch"

  ZGlmZiAtLWdpdCBhL2EuYyBiL2EuYwppbmRleCA1NjI2YWJmLi5mNzE5ZWZkIDEwMDY0NAotLS0g
  YS9hLmMKKysrIGIvYS5jCkBAIC0xICsxIEBACi1vbmUKK3R3bwpkaWZmIC0tZ2l0IGEvYi5jIGIv
  Yi5jCmluZGV4IDU2MjZhYmYuLmY3MTllZmQgMTAwNjQ0Ci0tLSBhL2IuYworKysgYi9iLmMKQEAg
  LTEgKzEgQEAKLW9uZQordHdvCg==
  --=_b4--


  """
