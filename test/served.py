"""Starts the built server for a script, and calls it as the page would."""
import http.client
import json
import os
import re
import subprocess
import tempfile
import time
import uuid

PORT = int(os.environ["PORT"])
PASSWORD = "a-long-password"


class Client:
    def __init__(self):
        self.cookie = ""

    def call(self, export, refusal=None, **arguments):
        connection = http.client.HTTPConnection("127.0.0.1", PORT, timeout=60)
        headers = {
            "content-type": "application/json",
            "origin": f"http://127.0.0.1:{PORT}",
            "idempotency-key": str(uuid.uuid4()),
            "cookie": self.cookie,
        }
        connection.request("POST", f"/_calls/{export}", json.dumps(arguments), headers)
        reply = connection.getresponse()
        body = reply.read()
        connection.close()
        if refusal:
            assert 400 <= reply.status < 500 and refusal in body.decode(), (export, body)
            return None
        assert reply.status == 200, (export, reply.status, body)
        self.cookie = (reply.getheader("set-cookie") or self.cookie).split(";")[0]
        return json.loads(body)


def eventually(attempt):
    for _ in range(600):
        try:
            return attempt()
        except (ConnectionError, IndexError):
            time.sleep(0.05)
    return attempt()


def signed_in(email):
    client = Client()
    client.call("account/sign_in", email=email, password=PASSWORD)
    return client


class Server:
    """Runs on new data for as long as its `with` lasts."""

    def __enter__(self):
        self.folder = tempfile.TemporaryDirectory()
        self.log_path = f"{self.folder.name}/log"
        self.invitations = 0
        self.start()
        return self

    def __exit__(self, *_):
        self.process.terminate()
        self.process.wait()
        self.folder.cleanup()

    def start(self):
        settings = {
            "DATA": f"{self.folder.name}/data",
            "SMTP": "log",
            "ADMIN_EMAIL": "captain@example.com",
            "ADMIN_PASSWORD": PASSWORD,
        }
        with open(self.log_path, "a") as log:
            self.process = subprocess.Popen(
                [os.environ["PROGRAM"]], env=os.environ | settings, stdout=log, stderr=log
            )

    def restart(self):
        self.process.kill()
        self.process.wait()
        self.start()

    def captain(self):
        return eventually(lambda: signed_in("captain@example.com"))

    def invite(self, captain, name):
        """Returns the new volunteer's id, and a client that's signed in as them."""
        number, self.invitations = self.invitations, self.invitations + 1
        email = f"v{number}@example.com"
        captain.call("people/invite", name=name, email=email)
        link = r"/reset#([\w.-]+)"
        code = eventually(lambda: re.findall(link, open(self.log_path).read())[number])
        Client().call("reset/set_password", code=code, password=PASSWORD)
        person = next(it for it in captain.call("people/list") if it["email"] == email)
        return person["id"], signed_in(email)
