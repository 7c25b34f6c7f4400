#!/usr/bin/env python3
"""Runs the built server with a large group, announces the longest price list, restarts it,
works through the largest rounds, and marks every product as not stocked."""
from built_server import admin, server

STORES, PRODUCTS, LONGEST_LIST = 50, 3000, 1000
call = admin.call


def paste(numbers, price):
    admin.announce_list(f"{n}\t{price}\tProduct {n}\tAisle {n % 20}" for n in numbers)


with server():
    store_ids = [call("stores/add", name=f"Store {n}") for n in range(STORES)]
    for first in range(0, PRODUCTS, LONGEST_LIST):
        paste(range(first, first + LONGEST_LIST), "3.00")
    paste(range(LONGEST_LIST), "3.50")

    store_id = store_ids[-1]
    call("people/place", id=call("people/list")[0]["id"], change={"was": None, "now": store_id})
    lines = call("checklist/of_store", store_id=store_id)["lines"]
    assert len(lines) == LONGEST_LIST
    call("checklist/confirm", store_id=store_id, product_id=lines[0]["product_id"], place="register", announcement=1)

with server():
    standings = call("board/standings")
    assert [it["status"] for it in standings] == ["overcharging"] + ["under_way"] * (STORES - 1)
    assert standings[0]["id"] == store_id
    assert standings[0]["worst_lines"][0]["pair"] == {"label": 3.00, "register": 3.50}
    product_ids = [it["id"] for it in call("products/list")]
    assert len(product_ids) == PRODUCTS
    assert sorted(call("price_list/latest_numbers").values()) == [0] * (PRODUCTS - LONGEST_LIST) + [1] * LONGEST_LIST
    lines = call("checklist/lines_of", store_id=store_id, product_ids=product_ids)
    assert [it["product_id"] for it in lines] == product_ids
    assert len(call("records/prices", store_id=store_id)["lines"]) == PRODUCTS

    # The largest rounds: every label is recorded, and then every register is warned of and recorded.
    def start(kind):
        number = call("rounds/start", store_id=store_id, kind=kind, aisle=None)
        rows = call("sheets/get", store_id=store_id, number=number)["rows"]
        assert len(rows) == LONGEST_LIST
        return {"store_id": store_id, "number": number, "ticked": [it["product_id"] for it in rows]}

    call("checklist/confirm", store_id=store_id, product_id=standings[0]["worst_lines"][0]["product_id"], place="register", announcement=0)
    assert call("rounds/finish", **start("change_labels"), agreed=[]) == {"recorded": LONGEST_LIST}
    raising = start("raise_registers")
    paste(range(LONGEST_LIST), "3.25")
    call("rounds/finish", store_id=store_id, number=raising["number"], ticked=[], agreed=[])
    assert call("rounds/finish", **start("change_labels"), agreed=[]) == {"recorded": LONGEST_LIST}
    warning = call("rounds/finish", **raising, agreed=[])["warned"]
    assert [it["amount"] for it in warning] == [0.25] * LONGEST_LIST
    assert call("rounds/finish", **raising, agreed=warning) == {"recorded": LONGEST_LIST}
    assert [it["count"] for it in call("checklist/of_store", store_id=store_id)["offers"]["kinds"]] == [LONGEST_LIST, 0, 0]
    assert [it["number"] for it in call("sheets/list", store_id=store_id, before=None)["rounds"]] == [3, 2, 1]

    # The store marks every product. Its overcharges stay until a round has lowered the registers.
    for product_id in product_ids:
        call("stocking/mark", store_id=store_id, product_id=product_id)
    assert call("board/standings")[0]["tally"] == {"overcharging": LONGEST_LIST, "late": 0, "under_way": 0}
    assert call("rounds/finish", **start("lower_registers"), agreed=[]) == {"recorded": LONGEST_LIST}
    paste(range(LONGEST_LIST), "4.00")

with server():
    assert call("checklist/of_store", store_id=store_id)["lines"] == []
    assert [it["status"] for it in call("records/prices", store_id=store_id)["lines"]] == ["not_stocked"] * PRODUCTS
    assert {it["progress"]["done"] + it["progress"]["unfinished"]["under_way"] for it in call("products/list")} == {STORES - 1}
    for product_id in product_ids:
        call("stocking/unmark", store_id=store_id, product_id=product_id)
    assert len(call("checklist/of_store", store_id=store_id)["lines"]) == LONGEST_LIST
