#!/usr/bin/env python3
"""A small layer is quick to change, however many others share its number or its trench."""
import os, subprocess
from dig import call, correct, every, promptly, record, two_servers

LAYERS, BAGS = int(os.environ.get("LAYERS", 800)), 20


def quickly(what, request):
    return promptly(what, request, limit=1)


def survey(places):
    """Records a layer for each number and trench, each with a box of bags, and returns their ids."""
    layers = [record(number, trench) for number, trench in places]
    subprocess.run(["psql", os.environ["DATABASE_URL"], "--quiet", "--command", f"""
        with added as (
          insert into find (kind, description, box, trench, found_on, first_label, written_label,
            layer_id, correct_number)
          select 'bag', '', 'B' || id, trench, '2026-06-05', number || '/' || n, number || '/' || n, id, number
          from layer, generate_series(1, {BAGS}) n where id >= {layers[0]} order by id, n
          returning id, first_label)
        insert into label (find_id, text, is_issued) select id, first_label, false from added"""], check=True)
    return layers


def waiting(layer):
    return [find["new_label"] for find in call("GET", f"/finds?box=B{layer}")["items"]]


def set_extent(layer, trench, **days):
    return call("PUT", f"/layers/{layer}/extent", {"trench": trench, "first_day": "2026-06-01", **days})


def correct_test_pits():
    """Each pit calls its topsoil 1."""
    survey([(1, f"TP{n + 1}") for n in range(LAYERS)])
    before = every("/finds")
    quickly("closing", lambda: set_extent(1, "TP1", last_day="2026-06-09"))
    quickly("recording", lambda: record(1, f"TP{LAYERS + 1}"))
    assert every("/finds") == before

    quickly("renumbering", lambda: correct(2, "renumber", number=2001))
    quickly("merging", lambda: correct(3, "merge", into=2))
    assert waiting(3) == [f"2001/{BAGS + n + 1}" for n in range(BAGS)]
    quickly("separating", lambda: correct(3, "separate", number=3001))
    assert waiting(3) == [f"3001/{n + 1}" for n in range(BAGS)]


with two_servers():
    correct_test_pits()
