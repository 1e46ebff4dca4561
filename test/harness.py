# What the scripts in this folder share. PROGRAM and PORT say what to run, and where.
import http.client, json, os, subprocess, time

PASSWORD = "a long test password"
token = None


def start(**settings):
    env = dict(os.environ, ADMIN_NAME="admin", ADMIN_PASSWORD=PASSWORD, **settings)
    child = subprocess.Popen([os.environ["PROGRAM"]], env=env, stdout=subprocess.PIPE)
    assert child.stdout.readline(), "the server didn't start"
    return child


# Returns the status and the reply.
def send(method, path, body=None, key=None):
    connection = http.client.HTTPConnection("127.0.0.1", int(os.environ["PORT"]), timeout=150)
    headers = {"Content-Type": "application/json"}
    if token:
        headers["Authorization"] = f"Bearer {token}"
    if key:
        headers["Idempotency-Key"] = key
    connection.request(method, path, None if body is None else json.dumps(body), headers)
    response = connection.getresponse()
    reply = response.read()
    connection.close()
    return response.status, json.loads(reply) if reply else None


def call(method, path, body=None, status=200, key=None):
    got, reply = send(method, path, body, key)
    assert got == status, (method, path, got, str(reply)[:500])
    return reply


def timed(name, action):
    began = time.monotonic()
    result = action()
    print(f"{name}: {time.monotonic() - began:.3f} s", flush=True)
    return result


def new_draft():
    return "/drafts/" + call("POST", "/drafts", {"name": "Large"}, 201)["id"]


def release(draft):
    call("POST", "/releases", call("GET", f"{draft}/preview")["stamp"], 201)


# Returns the member's id.
def log_in(name):
    global token
    token = None
    member = call("POST", "/login", {"name": name, "password": PASSWORD})
    token = member["token"]
    return member["id"]


def log_in_with_every_role():
    call("PUT", f"/staff/{log_in('admin')}/roles", {"roles": ["writer", "lead", "editor"]})
