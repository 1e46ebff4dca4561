# What the scripts in this folder share. PROGRAM and PORT say what to run, and where.
import http.client, json, os, subprocess, time

PASSWORD = "a long test password"
token = None


def start():
    env = dict(os.environ, ADMIN_NAME="admin", ADMIN_PASSWORD=PASSWORD)
    child = subprocess.Popen([os.environ["PROGRAM"]], env=env, stdout=subprocess.PIPE)
    assert child.stdout.readline(), "the server didn't start"
    return child


# Returns the status and the reply.
def send(method, path, body=None):
    connection = http.client.HTTPConnection("127.0.0.1", int(os.environ["PORT"]), timeout=150)
    headers = {"Content-Type": "application/json"}
    if token:
        headers["Authorization"] = f"Bearer {token}"
    connection.request(method, path, None if body is None else json.dumps(body), headers)
    response = connection.getresponse()
    reply = response.read()
    connection.close()
    return response.status, json.loads(reply) if reply else None


def call(method, path, body=None, status=200):
    got, reply = send(method, path, body)
    assert got == status, (method, path, got, str(reply)[:500])
    return reply


def timed(name, action):
    began = time.monotonic()
    result = action()
    print(f"{name}: {time.monotonic() - began:.3f} s", flush=True)
    return result


def new_draft():
    return "/drafts/" + call("POST", "/drafts", {"name": "Large"}, 201)["id"]


def release(draft):
    call("POST", "/releases", call("GET", f"{draft}/preview")["stamp"], 201)


def log_in_with_every_role():
    global token
    admin = call("POST", "/login", {"name": "admin", "password": PASSWORD})
    token = admin["token"]
    call("PUT", f"/staff/{admin['id']}/roles", {"roles": ["writer", "lead", "editor"]})
