"""Helpers for the scripts, which each run two copies of the built server on one database."""
import contextlib, http.client, json, os, subprocess, threading, time

TOKEN = "the registrar's token for this script"
PORTS = [int(os.environ["PORT"]), int(os.environ["PORT"]) + 1]
WRITE_PAUSE = 15  # Seconds. A correction that needs longer can't be made while bags are arriving.
FOUND_ON = "2026-06-05"
own = threading.local()


def call(method, path, body=None, status=200, copy=0, resends=0):
    if not hasattr(own, "connections"):
        own.connections = [http.client.HTTPConnection("127.0.0.1", p, timeout=90) for p in PORTS]
    connection = own.connections[copy % 2]
    headers = {"authorization": f"Bearer {TOKEN}", "content-type": "application/json"}
    connection.request(method, path, body and json.dumps(body), headers)
    reply = connection.getresponse()
    text = reply.read()
    if resends and reply.status == 503 and json.loads(text)["error"] == "it can't be done now":
        return call(method, path, body, status, copy, resends - 1)
    assert reply.status == status, (method, path, reply.status, text)
    return json.loads(text)


def every(path):
    page = call("GET", path)
    items = page["items"]
    while page.get("next"):
        page = call("GET", f"{path}?after={page['next']}")
        items += page["items"]
    return items


def wait_until_up(port):
    for _ in range(600):
        try:
            connection = http.client.HTTPConnection("127.0.0.1", port, timeout=5)
            connection.request("GET", "/healthz")
            if connection.getresponse().status == 200:
                return
        except OSError:
            pass
        time.sleep(0.1)
    raise TimeoutError("the server didn't start")


def timed(what, work):
    began = time.monotonic()
    result = work()
    print(f"{what}: {time.monotonic() - began:.1f} s", flush=True)
    return result


def promptly(what, correction, limit=WRITE_PAUSE):
    began = time.monotonic()
    result = timed(what, correction)
    assert time.monotonic() - began < limit, what
    return result


def record(number, trench):
    return call("POST", "/layers", {"number": number, "trench": trench, "first_day": "2026-06-01"}, 201)["id"]


def correct(layer, how, **fields):
    return call("POST", f"/layers/{layer}/{how}", {"reason": "the diary says so", **fields})


def bag(label, trench=None, box="B0", **fields):
    """Returns the body that registers a bag. One with no trench has no date either."""
    origin = {"trench": trench, "found_on": FOUND_ON} if trench else {}
    return {"kind": "bag", "label": label, "box": box, **origin, **fields}


def run_sql(statement):
    subprocess.run(["psql", os.environ["DATABASE_URL"], "--quiet", "--command", statement], check=True)


def save_bags(query):
    """Saves what registering some bags would have, in a fraction of the time.

    `query` selects each one's box, trench, layer, context number and item number, which may be null.
    """
    run_sql(f"""
        with added as (
          insert into find (kind, description, box, trench, found_on, first_label, written_label,
            layer_id, correct_number)
          select 'bag', '', box, trench, '{FOUND_ON}', label, label, layer_id, number
          from ({query}) bag (box, trench, layer_id, number, item), concat_ws('/', number, item) label
          returning id, first_label)
        insert into label (find_id, text, is_issued) select id, first_label, false from added""")


def load_bags(layer, number, trenches, count, item="n"):
    """Fills one layer with bags, 40 to a box. `item` is SQL for the nth bag's item number, or null."""
    save_bags(f"""
        select 'C' || n / 40, (array{trenches})[n % {len(trenches)} + 1], {layer}, {number}, {item}
        from generate_series(1, {count}) n""")
    run_sql("analyze find, label")


@contextlib.contextmanager
def two_servers():
    servers = []
    try:
        for port in PORTS:
            env = dict(os.environ, PORT=str(port), ADMIN_TOKEN=TOKEN)
            servers.append(subprocess.Popen([os.environ["PROGRAM"]], env=env, stderr=open(f"{port}.log", "w")))
        for port in PORTS:
            wait_until_up(port)
        yield
    finally:
        for server in servers:
            server.kill()
            server.wait()
