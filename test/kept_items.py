#!/usr/bin/env python3
"""Bags keep their item numbers on a large layer, and when many come at once to two copies of the server."""
import os
from concurrent.futures import ThreadPoolExecutor
from dig import bag, call, correct, every, load_bags, promptly, record, two_servers

PILE = int(os.environ.get("PILE", 700))  # More than the server settles in one batch.
RACED_ITEMS = 100
PEOPLE = 8


def renumber_three_piles():
    """The first pile has no item numbers, and the third has the same ones as the second."""
    layer = record(130, "A")
    for item in ["null", "2 * n", "2 * n"]:
        load_bags(layer, 130, ["A"], PILE, item)
    before = every("/finds")
    promptly("renumbering", lambda: correct(layer, "renumber", number=230))

    after = every("/finds")
    kept = range(2, 2 * PILE + 1, 2)
    following = range(2 * PILE + 1, 4 * PILE + 1)
    items = [*following[:PILE], *kept, *following[PILE:]]
    assert [find["new_label"] for find in after] == [f"230/{item}" for item in items]
    for field in ["written_label", "layer_id"]:
        assert [find[field] for find in after] == [find[field] for find in before]


def register_late_bags_at_once(people):
    """Each item number comes on two bags at once. One keeps it, and the other gets the next label."""
    layer = record(140, "B")
    load_bags(layer, 140, ["B"], 1, item=RACED_ITEMS + 1)
    correct(layer, "renumber", number=240)

    def register(n):
        late = bag(f"140/{n // 2 + 1}", "B", box="B1")
        return call("POST", "/finds", late, 201, copy=n, resends=3)["new_label"]

    labels = list(people.map(register, range(2 * RACED_ITEMS)))
    assert all(f"240/{n + 1}" in labels[2 * n:2 * n + 2] for n in range(RACED_ITEMS))
    issued = [match["label"] for match in every("/labels/240")]
    assert sorted(issued) == sorted(f"240/{n + 1}" for n in range(2 * RACED_ITEMS + 1))


with two_servers():
    renumber_three_piles()
    with ThreadPoolExecutor(PEOPLE) as people:
        register_late_bags_at_once(people)
