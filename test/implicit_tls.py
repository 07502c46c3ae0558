#!/usr/bin/env python3
"""Checks TLS from the start, which the tool only uses on port 465."""
import os
from pathlib import Path

from harness import IMPLICIT_TLS_PORT, Relay, listed_files, self_signed, skip

try:
    relay = Relay(port=IMPLICIT_TLS_PORT)
except OSError as error:
    skip(f"can't listen on port {IMPLICIT_TLS_PORT}: {error}")

Path("OWNERS").write_text("* ann@x.test\n")
os.environ.update(REVIEW_MAIL_USER="me", REVIEW_MAIL_PASSWORD="right")


def check_refused():
    assert "TLS failed" in relay.push("fix", "a", exit_code=1).stderr
    assert relay.logins == relay.received == []


# The relay speaks in the clear, has a certificate for another host, or has one that isn't trusted.
check_refused()
relay.tls, os.environ["SSL_CERT_FILE"] = self_signed("other.test")
check_refused()
relay.tls, certificate = self_signed("localhost")
check_refused()

os.environ["SSL_CERT_FILE"] = certificate
relay.push("fix", "a")
assert relay.logins == [("me", "right")]

# It's also used with no login, though another port on this machine would then be in the clear.
del os.environ["REVIEW_MAIL_USER"], os.environ["REVIEW_MAIL_PASSWORD"]
relay.push("fix", "b")
assert [listed_files(mail) for mail in relay.inbox("ann@x.test")] == [["a"], ["b"]]
