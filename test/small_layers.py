#!/usr/bin/env python3
"""A small layer is quick to change, however many others share its number or its trench."""
import itertools, os
from dig import bag, call, correct, every, promptly, record, save_bags, two_servers

LAYERS, BAGS = int(os.environ.get("LAYERS", 800)), 20
fresh_numbers = itertools.count(1_000_000)


def quickly(what, request):
    return promptly(what, request, limit=1)


def survey(places):
    """Records a layer for each number and trench, each with a box of bags, and returns their ids."""
    layers = [record(number, trench) for number, trench in places]
    save_bags(f"""
        select 'B' || id, trench, id, number, n from layer, generate_series(1, {BAGS}) n
        where id >= {layers[0]} order by id, n""")
    return layers


def waiting(layer):
    return [find["new_label"] for find in call("GET", f"/finds?box=B{layer}")["items"]]


def set_extent(layer, trench, **days):
    return call("PUT", f"/layers/{layer}/extent", {"trench": trench, "first_day": "2026-06-01", **days})


def correct_test_pits():
    before = every("/finds")
    quickly("closing", lambda: set_extent(1, "TP1", last_day="2026-06-09"))
    quickly("recording", lambda: record(1, f"TP{LAYERS + 1}"))
    assert every("/finds") == before

    quickly("renumbering", lambda: correct(2, "renumber", number=2001))
    quickly("merging", lambda: correct(3, "merge", into=2))
    assert waiting(3) == [f"2001/{BAGS + n + 1}" for n in range(BAGS)]
    quickly("separating", lambda: correct(3, "separate", number=3001))
    assert waiting(3) == [f"3001/{n + 1}" for n in range(BAGS)]


def use_every_route(dig, layer, neighbor):
    """Sends each request that changes a layer or a find."""
    def send(method, path, status=200, **body):
        return quickly(f"{dig}: {method} {path}", lambda: call(method, path, body or None, status))

    reason = {"reason": "the diary says so"}
    old_bag = call("GET", f"/finds?layer_id={layer}")["items"][0]
    trench, label = old_bag["trench"], old_bag["first_label"]
    number = int(label.split("/")[0])
    slip, meant, own = itertools.islice(fresh_numbers, 3)

    send("POST", "/layers", 201, number=number, trench=trench, first_day="2026-07-01")
    for name in ["MISTYPED", trench]:
        send("PUT", f"/layers/{layer}/extent", trench=name, first_day="2026-06-01")
    for given in [slip, meant]:
        send("POST", f"/layers/{layer}/renumber", number=given, **reason)
    send("PUT", f"/layers/{layer}/unused/{slip}", **reason)
    for given in [slip, number]:
        send("DELETE", f"/layers/{layer}/unused/{given}")
    send("POST", f"/layers/{neighbor}/merge", into=layer, **reason)
    send("POST", f"/layers/{neighbor}/separate", number=own, **reason)

    find = send("POST", "/finds", 201, **bag(label, trench))
    path = f"/finds/{find['id']}"
    send("POST", f"{path}/confirm", label=find["new_label"])
    send("POST", "/box-checks", 201, box="B0", seen=[{"find_id": find["id"], "label": f"{number}/2"}])
    send("PUT", f"{path}/box", box=old_bag["box"])
    send("PUT", f"{path}/origin", trench=trench, found_on="2026-06-06")
    send("PUT", f"{path}/decision", layer_id=neighbor, **reason)
    send("DELETE", f"{path}/decision")
    send("PUT", f"{path}/strike-out", **reason)
    send("DELETE", f"{path}/strike-out")


with two_servers():
    pits = survey([(1, f"TP{n + 1}") for n in range(LAYERS)])  # Each calls its topsoil 1.
    use_every_route("test pits", *pits[-2:])
    correct_test_pits()

    for pit in pits:
        correct(pit, "renumber", number=next(fresh_numbers))
    use_every_route("renumbered pits", *pits[-4:-2])

    spits = survey([(10_000 + n, "DEEP") for n in range(LAYERS)])
    use_every_route("one deep trench", *spits[-2:])
