#!/usr/bin/env python3
"""Checks that the password and the mail only go to a relay that has proved who it is."""
import os
from pathlib import Path

from harness import Relay, self_signed

context, certificate = self_signed("localhost")
plain, secure = Relay(), Relay(context)
Path("OWNERS").write_text("* ann@x.test bob@x.test\n")

os.environ["REVIEW_MAIL_USER"] = "me"
assert "REVIEW_MAIL_PASSWORD" in secure.push("fix", "a", exit_code=2).stderr

os.environ["REVIEW_MAIL_PASSWORD"] = "hunter2"
assert "doesn't offer TLS" in plain.push("fix", "a", exit_code=1).stderr
assert "TLS failed" in secure.push("fix", "a", exit_code=1).stderr
assert plain.logins == secure.logins == []

# A wrong password is tried once, not once for each reviewer, and isn't printed.
os.environ["SSL_CERT_FILE"] = certificate
errors = secure.push("fix", "a", exit_code=1).stderr
assert "535" in errors and "hunter2" not in errors, errors
assert secure.logins == [("me", "hunter2")]
assert plain.received == secure.received == []

os.environ["REVIEW_MAIL_PASSWORD"] = "right"
secure.push("fix", "a")
assert len(secure.received) == 2
