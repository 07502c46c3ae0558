"""What the scripts share: a small SMTP relay on the loopback address, and ways to run the tool and git."""
import base64
import email
import email.policy
import os
import shutil
import socketserver
import ssl
import subprocess
import threading
import time

IMPLICIT_TLS_PORT = 465


class Session(socketserver.StreamRequestHandler):
    timeout = 60

    def reply(self, line):
        self.connection.sendall(line.encode() + b"\r\n")

    def secure(self):
        self.connection = self.server.tls.wrap_socket(self.connection, server_side=True)
        self.rfile = self.connection.makefile("rb")

    def handle(self):
        offers_tls = self.server.tls is not None
        if offers_tls and self.server.server_address[1] == IMPLICIT_TLS_PORT:
            self.secure()
            offers_tls = False
        self.reply("220 ready")
        while line := self.rfile.readline().decode().strip():
            verb = line.split()[0]
            if verb == "QUIT":
                return
            if verb == "DATA":
                if not self.receive():
                    return
            elif verb == "EHLO":
                self.reply(f"250-hello\r\n250-{self.server.extension}\r\n250 " + ("STARTTLS" if offers_tls else "AUTH PLAIN"))
            elif verb == "STARTTLS":
                self.reply("220 go on")
                self.secure()
                offers_tls = False
            elif verb == "AUTH":
                _, user, password = base64.b64decode(line.split()[2]).decode().split("\0")
                self.server.logins.append((user, password))
                self.reply("235 welcome" if password == "right" else f"535 {password} is wrong")
            elif verb == "RCPT" and "nobody@" in line:
                self.reply("550 5.1.1 no such user")
            elif verb == "RCPT" and "banned@" in line:
                return self.reply("550 5.7.1 go away")
            else:
                self.reply("250 ok")

    def receive(self):
        """Returns whether the session goes on."""
        self.reply("354 go on")
        lines, size = [], 0
        while (line := self.rfile.readline()) != b".\r\n":
            if not line:
                return False
            size += len(line)
            if size > self.server.max_bytes:
                time.sleep(self.server.pause)
                self.connection.sendall(self.server.last_words)
                return False
            lines.append(line.removeprefix(b".").replace(b"\r\n", b"\n"))
        self.server.received.append(b"".join(lines))
        self.reply("250 queued")
        return True


class Relay(socketserver.ThreadingTCPServer):
    """Keeps what it's sent in `received`. It stops when the script ends.

    Once a message passes `max_bytes`, it waits for `pause` seconds, sends `last_words` and hangs up.
    """

    max_bytes = float("inf")
    pause = 0
    extension = "HELP"
    last_words = b"552 message too big\r\n"

    daemon_threads = True
    allow_reuse_address = True

    def __init__(self, tls=None, port=0):
        super().__init__(("127.0.0.1", port), Session)
        self.tls = tls
        self.received = []
        self.logins = []
        threading.Thread(target=self.serve_forever, daemon=True).start()

    def inbox(self, address):
        mails = [email.message_from_bytes(raw, policy=email.policy.default) for raw in self.received]
        return [mail for mail in mails if mail["To"] == address]

    def push(self, *arguments, input="", exit_code=0):
        """Runs the built tool against this relay."""
        address = f"localhost:{self.server_address[1]}"
        command = [os.environ["PROGRAM"], "--from", "me@x.test", "--relay", address, *arguments]
        result = subprocess.run(command, input=input, capture_output=True, text=True, timeout=120)
        assert result.returncode == exit_code, result
        return result


def listed_files(mail):
    return [line[2:] for line in mail.get_body().get_content().splitlines() if line.startswith("  ")]


def attached_patch(mail):
    """Returns the bytes of the mail's only attachment, or None if it has none."""
    attachments = list(mail.iter_attachments())
    if not attachments:
        return None
    [part] = attachments
    assert (part.get_filename(), part.get_content_type()) == ("review.patch", "text/x-patch")
    return part.get_payload(decode=True)


def section(path, line, line_count):
    """Returns a section of a patch that fills an empty file with copies of one line."""
    header = f"diff --git a/{path} b/{path}\n--- a/{path}\n+++ b/{path}\n@@ -0,0 +1,{line_count} @@\n"
    return (header + f"+{line}\n" * line_count).encode()


def git(*arguments, input=None, exit_codes=(0,)):
    """Returns what git prints. On a machine with no git, it skips the script."""
    if not shutil.which("git"):
        skip("git isn't installed")

    # Neither the user's settings nor a repository around this one may affect git's answers.
    env = {"PATH": os.environ["PATH"], "GIT_CONFIG_NOSYSTEM": "1"}
    result = subprocess.run(["git", *arguments], input=input, env=env, capture_output=True)
    assert result.returncode in exit_codes, result
    return result.stdout


def self_signed(host):
    """Returns a server's TLS context and the path of its certificate, which nobody trusts yet."""
    certificate, key = os.path.abspath(f"{host}.pem"), f"{host}.key"
    subprocess.run(
        ["openssl", "req", "-x509", "-newkey", "rsa:2048", "-nodes", "-days", "2"]
        + ["-keyout", key, "-out", certificate, "-subj", f"/CN={host}"]
        + ["-addext", f"subjectAltName=DNS:{host}", "-addext", "basicConstraints=critical,CA:FALSE"],
        check=True,
        capture_output=True,
    )
    context = ssl.SSLContext(ssl.PROTOCOL_TLS_SERVER)
    context.load_cert_chain(certificate, key)
    return context, certificate


def skip(reason):
    with open(os.environ["SKIP_FILE"], "w") as file:
        file.write(reason)
    raise SystemExit
