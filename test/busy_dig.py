#!/usr/bin/env python3
"""Two copies of the built server share a database, while many people work on one large layer."""
import os, time
from concurrent.futures import ThreadPoolExecutor
from dig import bag, call, correct, every, load_bags, record, timed, two_servers

BAGS = int(os.environ.get("BAGS", 1200))  # By default, a correction takes a few batches.
LOADED_BAGS = int(os.environ.get("LOADED_BAGS", 12_000))  # Enough that one takes a few seconds.
RACED_BAGS = 600  # Enough that some requests overlap at just the wrong moment.
PEOPLE = 12


def register(n):
    largest = bag(f"105/{n + 1}", "B", box=f"B{n // 40}", description="\U0001f3fa" * 1000)
    call("POST", "/finds", largest, 201, copy=n)


def confirm(find):
    call("POST", f"/finds/{find['id']}/confirm", {"label": find["new_label"]}, copy=find["id"])


def renumber_relabel_and_merge(people):
    for trench in "AB":
        record(105, trench)
    timed("registering", lambda: list(people.map(register, range(BAGS))))

    # More bags arrive while the layer is being renumbered.
    late = people.map(register, range(BAGS, BAGS + 200))
    timed("renumbering", lambda: call("POST", "/layers/2/renumber", {"number": 205, "reason": "clash"}))
    list(late)

    total = BAGS + 200
    to_relabel = timed("listing", lambda: every("/relabeling"))
    assert sorted(f["new_label"] for f in to_relabel) == sorted(f"205/{n + 1}" for n in range(total))
    assert sum(box["to_relabel"] for box in every("/relabeling/boxes")) == total

    timed("confirming", lambda: list(people.map(confirm, to_relabel)))
    assert every("/relabeling") == []
    assert len(timed("looking up", lambda: every("/labels/105"))) == total

    timed("merging", lambda: call("POST", "/layers/2/merge", {"into": 1, "reason": "one layer"}))
    labels = sorted(f["new_label"] for f in every("/relabeling"))
    assert labels == sorted(f"105/{total + n + 1}" for n in range(total))


def correct_while_bags_keep_coming(people):
    """Each registration conflicts with a correction, which mustn't lose to them every time."""
    layer = record(700, "C")
    load_bags(layer, 700, ["C"], LOADED_BAGS)
    correction = people.submit(timed, "renumbering a loaded layer", lambda: call(
        "POST", f"/layers/{layer}/renumber", {"number": 800, "reason": "clash"}))
    while not correction.done():
        call("POST", "/finds", bag("105", "A"), 201, copy=1)
        time.sleep(0.2)
    correction.result()

    labels = [match["label"] for match in every("/labels/800") if match["state"] == "waiting"]
    assert labels == [f"800/{n + 1}" for n in range(LOADED_BAGS)]


def issue_many_labels_at_once(people):
    """Requests that overlap all pick the same next label, and none may be refused for that.

    One that loses every try gets 503, and is sent again, as README.md says.
    """
    layer = record(900, "F")
    load_bags(layer, 900, ["F"], RACED_BAGS)
    correct(layer, "renumber", number=901)
    printed = [match["find"] for match in every("/labels/901")]
    correct(layer, "renumber", number=900)

    def send(method, find, what, body):
        call(method, f"/finds/{find['id']}/{what}", body, copy=find["id"], resends=3)

    def check_all_wait():
        labels = {m["find"]["id"]: m["label"] for m in every("/labels/900") if m["state"] == "waiting"}
        assert len(labels) == RACED_BAGS
        return labels

    list(people.map(lambda find: send("POST", find, "confirm", {"label": find["new_label"]}), printed))
    labels = check_all_wait()

    # Each pair of requests withdraws a bag's new label, and then has it need one again.
    pairs = [
        ("origin", {"trench": "F"}, "PUT", {"trench": "F", "found_on": "2026-06-05"}),
        ("strike-out", {"reason": "entered twice"}, "DELETE", None),
        ("decision", {"layer_id": record(901, "G"), "reason": "the diary says so"}, "DELETE", None),
    ]

    def change_and_undo(find, is_label_taken=False):
        what, change, method, undoing = pairs[find["id"] % len(pairs)]
        send("PUT", find, what, change)
        if is_label_taken:
            call("POST", "/finds", bag(labels[find["id"]]), 201, copy=find["id"], resends=3)
        send(method, find, what, undoing)

    list(people.map(change_and_undo, printed))
    assert check_all_wait() == labels

    list(people.map(lambda find: change_and_undo(find, is_label_taken=True), printed))
    assert set(check_all_wait().values()).isdisjoint(labels.values())


with two_servers():
    with ThreadPoolExecutor(PEOPLE) as people:
        renumber_relabel_and_merge(people)
        correct_while_bags_keep_coming(people)
        issue_many_labels_at_once(people)
