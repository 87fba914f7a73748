"""Helpers for the scripts, which each run two copies of the built server on one database."""
import contextlib, http.client, json, os, subprocess, threading, time

TOKEN = "the registrar's token for this script"
PORTS = [int(os.environ["PORT"]), int(os.environ["PORT"]) + 1]
WRITE_PAUSE = 15  # Seconds. A correction that needs longer can't be made while bags are arriving.
own = threading.local()


def call(method, path, body=None, status=200, copy=0, resends=0):
    if not hasattr(own, "connections"):
        own.connections = [http.client.HTTPConnection("127.0.0.1", p, timeout=90) for p in PORTS]
    connection = own.connections[copy % 2]
    headers = {"authorization": f"Bearer {TOKEN}", "content-type": "application/json"}
    connection.request(method, path, body and json.dumps(body), headers)
    reply = connection.getresponse()
    text = reply.read()
    if resends and reply.status == 503 and json.loads(text)["error"] == "it can't be done now":
        return call(method, path, body, status, copy, resends - 1)
    assert reply.status == status, (method, path, reply.status, text)
    return json.loads(text)


def every(path):
    page = call("GET", path)
    items = page["items"]
    while page.get("next"):
        page = call("GET", f"{path}?after={page['next']}")
        items += page["items"]
    return items


def wait_until_up(port):
    for _ in range(600):
        try:
            connection = http.client.HTTPConnection("127.0.0.1", port, timeout=5)
            connection.request("GET", "/healthz")
            if connection.getresponse().status == 200:
                return
        except OSError:
            pass
        time.sleep(0.1)
    raise TimeoutError("the server didn't start")


def timed(what, work):
    began = time.monotonic()
    result = work()
    print(f"{what}: {time.monotonic() - began:.1f} s", flush=True)
    return result


def promptly(what, correction, limit=WRITE_PAUSE):
    began = time.monotonic()
    result = timed(what, correction)
    assert time.monotonic() - began < limit, what
    return result


def record(number, trench):
    return call("POST", "/layers", {"number": number, "trench": trench, "first_day": "2026-06-01"}, 201)["id"]


def correct(layer, how, **fields):
    return call("POST", f"/layers/{layer}/{how}", {"reason": "the diary says so", **fields})


def load_bags(layer, number, trenches, count, item="n"):
    """Saves what registering the bags would have, in a fraction of the time.

    `item` is SQL for the nth bag's item number, or null.
    """
    label = f"concat_ws('/', {number}, {item})"
    subprocess.run(["psql", os.environ["DATABASE_URL"], "--quiet", "--command", f"""
        with added as (
          insert into find (kind, description, box, trench, found_on, first_label, written_label,
            layer_id, correct_number)
          select 'bag', '', 'C' || n / 40, (array{trenches})[n % {len(trenches)} + 1], '2026-06-05',
            {label}, {label}, {layer}, {number}
          from generate_series(1, {count}) n returning id, first_label)
        insert into label (find_id, text, is_issued) select id, first_label, false from added;
        analyze find, label"""], check=True)


@contextlib.contextmanager
def two_servers():
    servers = []
    try:
        for port in PORTS:
            env = dict(os.environ, PORT=str(port), ADMIN_TOKEN=TOKEN)
            servers.append(subprocess.Popen([os.environ["PROGRAM"]], env=env, stderr=open(f"{port}.log", "w")))
        for port in PORTS:
            wait_until_up(port)
        yield
    finally:
        for server in servers:
            server.kill()
            server.wait()
