"""Runs the built server for the scripts beside this file, and calls it as an admin."""
import json
import os
import subprocess
import time
import urllib.error
import urllib.request
import uuid

URL, PASSWORD = os.environ["URL"], "a-long-test-password"


class Server:
    """Runs within a `with` block. Its settings add that admin, who makes each call."""

    def __init__(self, admin="admin@example.com", **settings):
        self.admin, self.cookie = admin, ""
        self.settings = {"ADMIN_EMAIL": admin, "ADMIN_PASSWORD": PASSWORD} | settings

    def __enter__(self):
        self.start()
        return self

    def __exit__(self, *_):
        self.process.terminate()
        self.process.wait()

    def start(self):
        with open("server.log", "a") as log:
            self.process = subprocess.Popen([os.environ["PROGRAM"]], env=os.environ | self.settings, stdout=log, stderr=log)
        try:
            self.sign_in()
        except BaseException:
            self.kill()
            raise

    def kill(self):
        self.process.kill()
        self.process.wait()

    def sign_in(self):
        """Waits for the server to listen."""
        self.cookie = ""
        for _ in range(600):
            try:
                reply = self.post("account/sign_in", json.dumps({"email": self.admin, "password": PASSWORD}))
                self.cookie = reply.headers["Set-Cookie"].split(";")[0]
                return
            except urllib.error.HTTPError:
                raise
            except OSError:
                time.sleep(0.1)
        raise SystemExit("the server didn't start")

    def post(self, path, body, content_type="application/json"):
        headers = {"Content-Type": content_type, "Origin": URL, "Cookie": self.cookie}
        headers["Idempotency-Key"] = str(uuid.uuid4())
        return urllib.request.urlopen(urllib.request.Request(f"{URL}/_calls/{path}", body.encode(), headers), timeout=60)

    def call(self, path, **arguments):
        return json.load(self.post(path, json.dumps(arguments)))

    def page(self, path, search="", sort=""):
        """The first page of a table."""
        return self.call(path, query={"search": search, "filter": "", "sort": sort, "page": 1, "page_size": 25})

    def upload(self, path, text, **arguments):
        boundary = uuid.uuid4().hex
        part = f"--{boundary}\r\nContent-Disposition: form-data; name="
        body = f'{part}"arguments"\r\n\r\n{json.dumps(arguments | {"file": 1})}\r\n'
        body += f'{part}"file"; filename="large.csv"\r\n\r\n{text}\r\n--{boundary}--\r\n'
        return json.load(self.post(path, body, f"multipart/form-data; boundary={boundary}"))
