"""Starts the built server, and calls it as the page does."""
import contextlib, http.client, json, os, subprocess, time, uuid

PASSWORD = "a-password-for-tests"
PORT = int(os.environ["PORT"])


@contextlib.contextmanager
def running():
    """Serves the folder `data`, and writes its mail to server.log."""
    settings = dict(os.environ, ADMIN_EMAIL="pat@example.com", ADMIN_PASSWORD=PASSWORD, DATA="data",
                    SMTP="log", MAIL_FROM="app@example.com", SITE_URL=f"http://127.0.0.1:{PORT}")
    with open("server.log", "w") as log:
        process = subprocess.Popen([os.environ["PROGRAM"]], env=settings, stdout=log, stderr=log)
    try:
        while not is_up():
            assert process.poll() is None, open("server.log").read()
            time.sleep(0.1)
        yield
    finally:
        process.terminate()
        process.wait()


def is_up():
    try:
        connection = http.client.HTTPConnection("127.0.0.1", PORT)
        connection.request("GET", "/healthz")
        return connection.getresponse().status == 200
    except OSError:
        return False


class Client:
    """Someone who is signed in, or with no name, a visitor."""

    def __init__(self, name=None):
        self.cookie = ""
        if name:
            self.call("account/sign_in", email=f"{name}@example.com", password=PASSWORD)

    def call(self, export, /, **arguments):
        connection = http.client.HTTPConnection("127.0.0.1", PORT, timeout=60)
        connection.request("POST", f"/_calls/{export}", json.dumps(arguments), {
            "Content-Type": "application/json",
            "Origin": f"http://127.0.0.1:{PORT}",
            "Idempotency-Key": str(uuid.uuid4()),
            "Cookie": self.cookie,
        })
        reply = connection.getresponse()
        body = reply.read()
        assert reply.status == 200, f"{export}: {reply.status} {body[:300]}"
        if cookies := reply.headers.get_all("Set-Cookie"):
            self.cookie = "; ".join(cookie.split(";")[0] for cookie in cookies)
        return json.loads(body)
