#!/usr/bin/env python3
"""Times corrections to layers that were merged from many parts. README.md says how to run this."""
import pathlib, sys

sys.path.insert(0, str(pathlib.Path(__file__).resolve().parent.parent / "test"))
from dig import call, correct, every, load_bags, promptly, record, two_servers

PARTS, MERGED_BAGS = 100, 3000  # The layers that are merged into one, and the bags in them all.


def merge_parts(parts, into_newest):
    """Records a layer for each number and trench, merges them one by one, and returns the survivor."""
    whole, *others = [record(number, trench) for number, trench in parts]
    for other in others:
        merged, whole = (whole, other) if into_newest else (other, whole)
        correct(merged, "merge", into=whole)
    return whole


def correct_a_layer_of_many_parts(what, parts, into_newest=False):
    """However a layer was put together, each correction has to fit in the time that others wait for it."""
    whole = merge_parts(parts, into_newest)
    number = call("GET", f"/layers/{whole}")["number"]
    load_bags(whole, number, [trench for _, trench in parts], MERGED_BAGS)
    part = next(layer for layer in every("/layers") if layer["merged_into"] == whole)
    extent = {"trench": part["trench"], "first_day": "2026-06-02"}

    promptly(f"renumbering {what}", lambda: correct(whole, "renumber", number=number + 500))
    promptly(f"merging {what}", lambda: correct(whole, "merge", into=record(number + 501, "D")))
    labels = [match["label"] for match in every(f"/labels/{number + 501}")]
    assert labels == [f"{number + 501}/{n + 1}" for n in range(MERGED_BAGS)]

    promptly(f"redating part of {what}", lambda: call("PUT", f"/layers/{part['id']}/extent", extent))
    promptly(f"separating part of {what}", lambda: correct(part["id"], "separate", number=number + 502))
    promptly(f"separating the rest of {what}", lambda: correct(whole, "separate", number=number + 500))
    assert sum(layer["merged_into"] == whole for layer in every("/layers")) == len(parts) - 2


def correct_layers_of_many_parts():
    correct_a_layer_of_many_parts("the topsoil of many pits", [(1, f"PIT {n}") for n in range(PARTS)])
    correct_a_layer_of_many_parts("one trench's spits", [(1000 + n, "E") for n in range(PARTS)])
    correct_a_layer_of_many_parts(
        "a layer that was merged again and again", [(2000, f"PIT {n}") for n in range(PARTS)], into_newest=True)


def call_a_large_layers_number_unused():
    parts = [(3000, f"PIT {n}") for n in range(PARTS)]
    whole = merge_parts(parts, into_newest=False)
    correct(whole, "renumber", number=3420)
    load_bags(whole, 3420, [trench for _, trench in parts], MERGED_BAGS)
    correct(whole, "renumber", number=3240)

    path = f"/layers/{whole}/unused/3420"
    promptly("calling a number unused", lambda: call("PUT", path, {"reason": "a slip"}))
    assert [match["find"]["hold_reason"] for match in every("/labels/3420")] == ["no_layer"] * MERGED_BAGS
    promptly("taking that back", lambda: call("DELETE", path))
    states = [match["state"] for match in every("/labels/3240")]
    assert states == ["waiting"] * MERGED_BAGS


with two_servers():
    correct_layers_of_many_parts()
    call_a_large_layers_number_unused()
