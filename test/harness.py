# What the scripts in this folder share. PROGRAM and PORT say what to run, and where.
import http.client, json, os, shutil, signal, subprocess, tempfile, time
from concurrent.futures import ThreadPoolExecutor

PASSWORD = "a long test password"


# Runs the program with new data, until the block ends.
class Server:
    def __init__(self, **settings):
        self.env = dict(os.environ, ADMIN_NAME="admin", ADMIN_PASSWORD=PASSWORD, **settings)

    def __enter__(self):
        self.env["DATA"] = tempfile.mkdtemp(prefix="data-", dir=".")
        self.start()
        return self

    def __exit__(self, *_):
        self.stop(signal.SIGKILL)
        shutil.rmtree(self.env["DATA"])

    def start(self):
        self.process = subprocess.Popen([self.env["PROGRAM"]], env=self.env, stdout=subprocess.PIPE)
        assert self.process.stdout.readline(), "the server didn't start"

    # Returns the exit code.
    def stop(self, by):
        self.process.send_signal(by)
        return self.process.wait(30)

    def restart(self, by=signal.SIGKILL):
        self.stop(by)
        self.start()


# One caller, who is a customer unless they have a token.
class Client:
    def __init__(self, token=None, member_id=None):
        self.token, self.member_id = token, member_id

    # Returns the status and the reply.
    def send(self, method, path, body=None, key=None):
        connection = http.client.HTTPConnection("127.0.0.1", int(os.environ["PORT"]), timeout=150)
        headers = {"Content-Type": "application/json"}
        if self.token:
            headers["Authorization"] = f"Bearer {self.token}"
        if key:
            headers["Idempotency-Key"] = key
        connection.request(method, path, None if body is None else json.dumps(body), headers)
        response = connection.getresponse()
        reply = response.read()
        connection.close()
        return response.status, json.loads(reply) if reply else None

    def call(self, method, path, body=None, status=200, key=None):
        got, reply = self.send(method, path, body, key)
        assert got == status, (method, path, got, str(reply)[:500])
        return reply

    # Returns the draft's path.
    def new_draft(self):
        return "/drafts/" + self.call("POST", "/drafts", {"name": "Large"}, 201)["id"]

    # Saves a change of this kind for each name in `bodies`. Returns each one's status and reply.
    def try_saving(self, draft, kind, bodies, at_once=8):
        def save(name):
            return self.send("PUT", f"{draft}/{kind}/{name}", bodies[name])

        with ThreadPoolExecutor(at_once) as pool:
            return dict(zip(bodies, pool.map(save, bodies)))

    # Returns the path of a new draft that has all these changes.
    def draft(self, kind, bodies):
        draft = self.new_draft()
        for name, (status, reply) in self.try_saving(draft, kind, bodies).items():
            assert status == 200, (kind, name, status, reply)
        return draft

    def release(self, draft):
        self.call("POST", "/releases", self.call("GET", f"{draft}/preview")["stamp"], 201)

    # Releases any number of changes, in as few drafts as will hold them.
    def publish(self, kind, bodies):
        changes = list(bodies.items())
        for first in range(0, len(changes), 200):
            self.release(self.draft(kind, dict(changes[first : first + 200])))


def log_in(name):
    member = Client().call("POST", "/login", {"name": name, "password": PASSWORD})
    return Client(member["token"], member["id"])


def log_in_with_every_role():
    admin = log_in("admin")
    admin.call("PUT", f"/staff/{admin.member_id}/roles", {"roles": ["writer", "lead", "editor"]})
    return admin


def timed(name, action):
    began = time.monotonic()
    result = action()
    print(f"{name}: {time.monotonic() - began:.3f} s", flush=True)
    return result
