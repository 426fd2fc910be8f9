"""A feed and an SMTP relay on loopback, for the scripts here.

Run by itself, it's a demo: a feed on port 7000 that goes silent for a while, and a relay on port
2525 that prints each mail.
"""
import base64
import email
import email.policy
import socket
import threading
import time


def serve(port, talk):
    listener = socket.create_server(("127.0.0.1", port))

    def handle(connection):
        try:
            with connection:
                talk(connection)
        except OSError:
            pass  # The watchdog hung up, or was killed.

    def accept():
        while True:
            threading.Thread(target=handle, args=(listener.accept()[0],), daemon=True).start()

    threading.Thread(target=accept, daemon=True).start()


class Feed:
    """`mood` is healthy, silent, dropping, flooding, or deaf, which only answers logins."""

    def __init__(self, port, acknowledged=0):
        self.mood, self.acknowledged = "healthy", acknowledged
        self.heartbeats = self.rejections = 0
        self.heard_at = []
        serve(port, self.talk)

    def talk(self, connection):
        for line in connection.makefile():
            verb, *_, number = line.split()
            self.heard_at.append(time.monotonic())
            while self.mood == "flooding":
                connection.sendall(b"QUOTE ACME 12.5\n" * 50_000 + b"x" * 5_000_000 + b"\n")
            if self.mood == "dropping":
                return
            if self.mood == "silent" or (self.mood == "deaf" and verb == "HEARTBEAT"):
                continue
            if int(number) <= self.acknowledged:
                self.rejections += 1
                connection.sendall(f"REJECT {self.acknowledged} number too low\n".encode())
                return
            self.acknowledged = int(number)
            self.heartbeats += verb == "HEARTBEAT"
            reply = "WELCOME" if verb == "LOGIN" else "HEARTBEAT"
            connection.sendall(f"{reply} {number}\n".encode())


class Relay:
    """With `tls`, an SSLContext, it offers STARTTLS, or with `implicit` too it starts with TLS."""

    def __init__(self, port, tls=None, implicit=False):
        self.tls, self.implicit = tls, implicit
        self.mails, self.sign_ins = [], []
        serve(port, self.talk)

    def talk(self, connection):
        if self.implicit:
            connection = self.tls.wrap_socket(connection, server_side=True)
        lines = connection.makefile("rb")
        connection.sendall(b"220 relay\r\n")
        while line := lines.readline():
            if line.startswith(b"EHLO") and self.tls:
                connection.sendall(b"250-relay\r\n250-STARTTLS\r\n250 AUTH PLAIN\r\n")
            elif line.startswith(b"STARTTLS"):
                connection.sendall(b"220 go on\r\n")
                connection = self.tls.wrap_socket(connection, server_side=True)
                lines = connection.makefile("rb")
            elif line.startswith(b"AUTH PLAIN"):
                self.sign_ins.append(base64.b64decode(line.split()[2]))
                connection.sendall(b"235 signed in\r\n")
            elif line.startswith(b"DATA"):
                connection.sendall(b"354 go on\r\n")
                message = b""
                while (part := lines.readline()) != b".\r\n":
                    if not part:
                        return
                    message += part
                self.mails.append(email.message_from_bytes(message, policy=email.policy.default))
                connection.sendall(b"250 queued\r\n")
            else:
                connection.sendall(b"250 ok\r\n")


if __name__ == "__main__":
    feed, relay = Feed(7000), Relay(2525)
    for mood, seconds in [("healthy", 4), ("silent", 8), ("healthy", 18)]:
        print(f"-- the feed is {mood}", flush=True)
        feed.mood = mood
        for _ in range(seconds):
            time.sleep(1)
            while relay.mails:
                mail = relay.mails.pop(0)
                print(f"To: {mail['to']}\nSubject: {mail['subject']}\n\n{mail.get_content()}", flush=True)
