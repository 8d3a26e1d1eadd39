"""What the scripts in this folder share: starting the built server, and calling it as the page does."""
import contextlib
import http.client
import json
import os
import re
import subprocess
import time

PASSWORD = "a-long-password"


class Client:
    def __init__(self):
        self.cookie = ""

    def call(self, name, /, **arguments):
        connection = http.client.HTTPConnection("127.0.0.1", int(os.environ["PORT"]), timeout=60)
        headers = {"content-type": "application/json", "origin": os.environ["URL"], "cookie": self.cookie}
        connection.request("POST", f"/_calls/{name}", json.dumps(arguments), headers)
        reply = connection.getresponse()
        body = reply.read()
        connection.close()
        assert reply.status == 200, f"{name}: {reply.status} {body[:300]}"
        if cookies := reply.headers.get_all("set-cookie"):
            self.cookie = "; ".join(cookie.split(";")[0] for cookie in cookies)
        return json.loads(body)

    def timed(self, name, /, **arguments):
        start = time.monotonic()
        result = self.call(name, **arguments)
        print(f"{name}: {1000 * (time.monotonic() - start):.0f} ms")
        return result


def wait_for_log(pattern):
    for _ in range(600):
        with open("server.log") as log:
            if found := re.search(pattern, log.read(), re.DOTALL):
                return found
        time.sleep(0.05)
    raise TimeoutError(f"the server never logged {pattern}")


def sign_up(count):
    details = [dict(name=f"Student {n}", email=f"s{n}@example.com", password=PASSWORD) for n in range(count)]
    for person in details:
        Client().call("account/join", **person)
    for person in details:
        code = wait_for_log(rf"{person['email']}.*?Your code to join.*?(\w{{4}}-\w{{4}}\S*?)(\\n|\s)").group(1)
        student = Client()
        student.call("account/join", code=code, **person)
        yield student


def signed_in(email):
    client = Client()
    client.call("account/sign_in", email=email, password=PASSWORD)
    return client


@contextlib.contextmanager
def running_server():
    settings = {"SMTP": "log", "ADMIN_EMAIL": "admin@example.com", "ADMIN_PASSWORD": PASSWORD}
    with open("server.log", "w") as log:
        server = subprocess.Popen([os.environ["PROGRAM"]], env={**os.environ, **settings}, stdout=log, stderr=log)
    try:
        wait_for_log("ready")
        yield
    finally:
        server.terminate()
        server.wait()
