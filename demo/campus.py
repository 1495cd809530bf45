"""Runs a command against two pretend mail systems, while pretend staff use their mail.

    python3 demo/campus.py PROGRAM move --freeze-limit 1s --passes 3 --pause 200ms

The systems follow API.md, keep everything in memory, and stop when the command does.
"""
import hashlib
import itertools
import json
import os
import random
import subprocess
import sys
import threading
import time
from http.server import BaseHTTPRequestHandler, ThreadingHTTPServer
from urllib.parse import parse_qsl, urlsplit


class Mailbox:
    def __init__(self):
        self.folders, self.rows, self.contents = set(), {}, {}

    def store(self, id, content, folder="Inbox", is_read=False):
        self.folders.add(folder)
        self.contents[id] = content
        digest = hashlib.sha256(content).hexdigest()
        self.rows[id] = dict(id=id, folder=folder, is_read=is_read, size=len(content), sha256=digest)

    def remove(self, id):
        self.rows.pop(id, None)
        self.contents.pop(id, None)

    def listing(self):
        return {"folders": sorted(self.folders), "messages": list(self.rows.values())}


class Campus:
    def __init__(self, names, shares, upload_seconds=0):
        self.old = {name: Mailbox() for name in names}
        self.new = {name: Mailbox() for name in names}
        self.shares = [{"owner": owner, "delegate": delegate} for owner, delegate in shares]
        self.upload_seconds = upload_seconds
        self.switched, self.freezes, self.latest_freeze = set(), {}, {}
        self.imports, self.latest_import = {}, {}
        self.ids = itertools.count(1)
        self.lock = threading.Lock()
        self.wrongly_switched = []

    def is_frozen(self, name):
        return name in self.latest_freeze and time.monotonic() < self.latest_freeze[name]["ends"]

    def answer_as_old(self, route, query, body):
        match route:
            case ["GET", "directory"]:
                mailboxes = [{"name": name, "is_switched": name in self.switched} for name in self.old]
                return 200, {"mailboxes": mailboxes, "shares": self.shares}
            case ["GET", "mailbox"] if query["name"] in self.switched:
                return 410, {}
            case ["GET", "mailbox"]:
                return 200, self.old[query["name"]].listing()
            case ["GET", "message"] if query["id"] in self.old[query["mailbox"]].contents:
                return 200, self.old[query["mailbox"]].contents[query["id"]]
            case ["PUT", "freezes", id]:
                return self.freeze(id, **json.loads(body))
            case ["POST", "freezes", id, "switch" | "lift" as how]:
                return self.end_freeze(id, how == "switch")
        return 404, {}

    def freeze(self, id, mailboxes, limit_ms):
        members = set(mailboxes)
        if id not in self.freezes:
            if any(name in self.switched or self.is_frozen(name) for name in members):
                return 409, {}
            ends = time.monotonic() + limit_ms / 1000
            self.freezes[id] = dict(members=members, ends=ends, is_switched=False)
            self.latest_freeze.update((name, self.freezes[id]) for name in members)
        if time.monotonic() >= self.freezes[id]["ends"]:
            return 409, {}
        return 200, {"shares": [s for s in self.shares if not members.isdisjoint(s.values())]}

    def end_freeze(self, id, wants_switch):
        freeze = self.freezes.setdefault(id, dict(members=set(), ends=0, is_switched=False))
        if wants_switch and time.monotonic() < freeze["ends"]:
            freeze["is_switched"] = True
            self.switched |= freeze["members"]
            self.wrongly_switched += [
                name for name in freeze["members"] if vars(self.old[name]) != vars(self.new[name])
            ]
        freeze["ends"] = 0
        return 200, {"is_switched": freeze["is_switched"]}

    def answer_as_new(self, route, query, body):
        if route == ["POST", "imports"]:
            name, id = query["mailbox"], str(next(self.ids))
            self.imports.pop(self.latest_import.get(name), None)
            self.imports[id], self.latest_import[name] = self.new[name], id
            return 200, {"id": id, "mailbox": self.new[name].listing()}

        method, _, import_id, kind = route
        if import_id not in self.imports:
            return 409, {}
        mailbox = self.imports[import_id]
        match method, kind:
            case "PUT", "folder":
                mailbox.folders.add(query["name"])
            case "DELETE", "folder":
                if any(row["folder"] == query["name"] for row in mailbox.rows.values()):
                    return 409, {}
                mailbox.folders.discard(query["name"])
            case "PUT", "message":
                mailbox.store(query["id"], body, query["folder"], query["is_read"] == "true")
            case "PATCH", "message":
                row = mailbox.rows[query["id"]]
                row.update(folder=query["folder"], is_read=query["is_read"] == "true")
            case "DELETE", "message":
                mailbox.remove(query["id"])
        return 200, {}

    def serve(self, answer):
        campus = self

        class Handler(BaseHTTPRequestHandler):
            protocol_version = "HTTP/1.1"
            disable_nagle_algorithm = True

            def respond(self):
                url = urlsplit(self.path)
                route = [self.command, *url.path.split("/")[1:]]
                query = dict(parse_qsl(url.query, keep_blank_values=True))
                size = int(self.headers.get("content-length", 0))
                body = self.rfile.read(size)
                if len(body) < size:
                    raise ConnectionError("the caller gave up")
                if self.command == "PUT" and route[-1] == "message":
                    time.sleep(campus.upload_seconds)
                with campus.lock:
                    status, reply = answer(route, query, body)
                    data = reply if isinstance(reply, bytes) else json.dumps(reply).encode()
                self.send_response_only(status)
                self.send_header("content-length", str(len(data)))
                self.end_headers()
                self.wfile.write(data)

            do_GET = do_PUT = do_POST = do_PATCH = do_DELETE = respond

        server = Server(("127.0.0.1", 0), Handler)
        threading.Thread(target=server.serve_forever, daemon=True).start()
        return f"http://127.0.0.1:{server.server_port}"

    def run(self, command, **options):
        settings = dict(
            OLD_MAIL_URL=self.serve(self.answer_as_old),
            NEW_MAIL_URL=self.serve(self.answer_as_new),
            OLD_MAIL_TOKEN="pretend",
            NEW_MAIL_TOKEN="pretend",
        )
        return subprocess.run(command, env=os.environ | settings, **options)

    def keep_using(self, name, gap_seconds):
        """Plays one person, until they've switched."""
        while True:
            time.sleep(gap_seconds)
            with self.lock:
                if name in self.switched:
                    return
                if not self.is_frozen(name):
                    self.do_something(self.old[name])

    def do_something(self, mailbox):
        row = random.choice(list(mailbox.rows.values()))
        match random.randrange(8):
            case 0:
                row["is_read"] = not row["is_read"]
            case 1:
                mailbox.folders.add("Archive")
                row["folder"] = "Archive"
            case 2 if len(mailbox.rows) > 1:
                mailbox.remove(row["id"])
            case _:
                mailbox.store(str(next(self.ids)), random.randbytes(2000))


class Server(ThreadingHTTPServer):
    request_queue_size = 128

    def handle_error(self, request, address):
        # The worker hangs up on purpose when a freeze runs out of time.
        if not isinstance(sys.exc_info()[1], ConnectionError):
            super().handle_error(request, address)


def busy_campus():
    """Returns a campus whose help desk gets mail faster than it can be copied."""
    names = ["ann", "bo", "cy", "dean", "ed", "helpdesk"]
    campus = Campus(names, [("dean", "ann"), ("dean", "bo"), ("helpdesk", "ed")], 0.05)
    for name in names:
        for _ in range(60):
            campus.old[name].store(str(next(campus.ids)), random.randbytes(2000))
    for name in names:
        gap_seconds = 0.006 if name == "helpdesk" else 0.3
        threading.Thread(target=campus.keep_using, args=(name, gap_seconds), daemon=True).start()
    return campus


if __name__ == "__main__":
    sys.exit(busy_campus().run(sys.argv[1:]).returncode if sys.argv[1:] else __doc__)
