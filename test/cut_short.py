#!/usr/bin/env python3
"""Sends a large share to a relay that hangs up partway through it, over real sockets."""
import itertools
import os
from pathlib import Path

from harness import Relay, section, self_signed

Path("OWNERS").write_text("a ann@x.test\nb bob@x.test\n")
Path("p").write_bytes(section("a", "123456", 96_000) + section("b", "123456", 1))

relay = Relay()
relay.max_bytes = 100_000
result = relay.push("fix", "--patch", "p", exit_code=1)
assert result.stderr == "review-mail: request to ann@x.test: the relay answered 552 message too big\n", result
assert result.stdout.startswith("request: bob@x.test ("), result
assert not Path(".review-mail/pending.json").exists()

relay.push("fix", "--patch", "p", "--max-patch", "1000")
relay.push("other", "b")
assert [len(relay.inbox(f"{name}@x.test")) for name in ["ann", "bob"]] == [1, 3]

# The same goes whether or not the relay answers, and with TLS. During a pause, this machine's buffers
# can take the whole message, so that no write fails.
context, os.environ["SSL_CERT_FILE"] = self_signed("localhost")
ENDINGS = [
    (b"552 message too big\r\n", "the relay answered 552 message too big"),
    (b"451 no room", "the relay answered 451 no room"),
    (b"", "the relay stopped taking the message before its end"),
]
for tls in [None, context]:
    if tls:
        os.environ.update(REVIEW_MAIL_USER="me", REVIEW_MAIL_PASSWORD="right")
    for (last_words, reason), pause, line_count in itertools.product(ENDINGS, [0, 0.3], [300_000, 3_000_000]):
        Path("p").write_bytes(section("a", "123456", line_count) + section("b", "123456", 1))
        relay = Relay(tls)
        relay.max_bytes, relay.pause, relay.last_words = 100_000, pause, last_words
        result = relay.push("fix", "--patch", "p", "--max-patch", "100000000", exit_code=1)
        assert result.stderr == f"review-mail: request to ann@x.test: {reason}\n", (tls, pause, line_count, result)
        assert len(relay.inbox("bob@x.test")) == 1 and not Path(".review-mail/pending.json").exists()

# With pipelining, this relay hangs up while a reply is still owed.
relay.extension = "PIPELINING"
Path("OWNERS").write_text("* banned@x.test bob@x.test\n")
result = relay.push("piped", "a", exit_code=1)
assert result.stderr == "review-mail: request to banned@x.test: the relay answered 550 5.7.1 go away\n", result
assert result.stdout == "request: bob@x.test (1 file)\n", result
