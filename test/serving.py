"""Runs the built server for the scripts in this folder, and calls it."""
import contextlib, http.client, json, os, subprocess, time

SETTINGS = {
    "OFFICE_NAME": "office",
    "OFFICE_PASSWORD": "office's password",
    "TEACHER_NAME": "teacher",
    "TEACHER_PASSWORD": "teacher's password",
}


class Client:
    def __init__(self, name):
        self.connection = http.client.HTTPConnection("127.0.0.1", os.environ["PORT"], timeout=60)
        self.headers = {"content-type": "application/json"}
        token = self.send("POST", "/login", {"name": name, "password": f"{name}'s password"})["token"]
        self.headers["authorization"] = f"Bearer {token}"

    def send(self, method, path, body=None, status=200):
        self.connection.request(method, path, body and json.dumps(body).encode(), self.headers)
        reply = self.connection.getresponse()
        text = reply.read()
        assert reply.status == status, (method, path, reply.status, text[:300])
        return json.loads(text) if text else None

    def pages(self, path):
        page = self.send("GET", path)
        items = page["items"]
        while page.get("next"):
            page = self.send("GET", f"{path}&after={page['next']}")
            items += page["items"]
        return items


def wait_until_ready(server):
    for _ in range(600):
        assert server.poll() is None, "the server stopped"
        try:
            probe = http.client.HTTPConnection("127.0.0.1", os.environ["PORT"], timeout=5)
            probe.request("GET", "/healthz")
            if probe.getresponse().status == 200:
                return
        except OSError:
            pass
        time.sleep(0.1)
    raise SystemExit("the server didn't start")


@contextlib.contextmanager
def running_server():
    with open("server.log", "w") as log:
        server = subprocess.Popen([os.environ["PROGRAM"]], env=os.environ | SETTINGS, stderr=log)
    try:
        wait_until_ready(server)
        yield
    finally:
        server.terminate()
        server.wait()
