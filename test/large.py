#!/usr/bin/env python3
"""Extracts two stores, and then all of them, from a large register in Latin-1 with CR LF.
Then compares its summaries, as they are and with every receipt's tax misfiled. Last, it omits the
ingredients and the chain's total.

The argument is the number of receipts for each store. The default makes about a million lines.
"""
import filecmp
import os
import random
import subprocess
import sys
import time
from collections import Counter, defaultdict
from pathlib import Path

LAYOUT = Path(__file__).resolve().parent.parent / "examples" / "chain.layout"
RECEIPTS = int(sys.argv[1]) if len(sys.argv) > 1 else 2000
STORES = [f"{number:03}" for number in range(50)]
PRODUCTS = 100_000
HEADING = "|LINE|STORE|CODE|GROUP|FIELD|FILED|REBUILT|DIFFERENCE|PARENT|"
CHAIN = 50_000  # Each product below this is made from the next, so needs run very deep.


def money(cents):
    return f"{cents // 100},{cents % 100:02}"


def add(groups, key, amount, tax):
    groups[key] = (groups[key][0] + amount, groups[key][1] + tax)


def rows(code, groups):
    return [f"{code}|{key}|{money(amount)}|{money(tax)}" for key, (amount, tax) in groups.items()]


def new_groups():
    return defaultdict(lambda: (0, 0))


def receipts(store):
    rng = random.Random(store)
    for number in range(RECEIPTS):
        items = [
            (rng.randrange(PRODUCTS), rng.randrange(1, 50_000), rng.choice([0, 7, 18]))
            for _ in range(rng.randrange(1, 12))
        ]
        yield number, rng.random() < 0.03, items


def sales(stores, taxes):
    overall = new_groups()
    for store in stores:
        yield f"C010|{store}"
        of_store = new_groups()
        for number, is_canceled, items in receipts(store):
            total = money(sum(amount for _, amount, _ in items))
            yield f"C100|1||{'02' if is_canceled else '00'}|{number}|01122026|{total}"
            of_receipt = new_groups()
            for product, amount, rate in items:
                tax = amount * rate // 100
                yield f"C170|P{product}|1|{money(amount)}|5102|{rate}|{money(tax)}"
                if not is_canceled:
                    add(of_receipt, f"5102|{rate},00", amount, tax)
                    add(of_store, f"1|{rate},00", amount, tax)
                    add(overall, "1", amount, tax)
            yield from rows("C190", of_receipt)
        taxes += [f"E010|{store}"] + rows("E110", of_store)
    taxes += rows("E200", overall)


def catalog(stores, products):
    yield from (f"0140|{store}|São João {store}" for store in stores)
    yield "0190|UN|Unidade"
    for product in sorted(products):
        yield f"0200|P{product}|Feijão {product}|UN"
        if product < CHAIN:
            yield f"0210|P{product + 1}|1"


def sold_by(stores):
    return {item[0] for store in stores for _, _, items in receipts(store) for item in items}


def needed_by(stores):
    sold = sold_by(stores)
    return sold | set(range(min(sold), CHAIN + 1))


def write_register(path, stores, products, omitted=()):
    counts = Counter()
    with open(path, "w", encoding="latin-1", newline="\r\n") as file:

        def put(record):
            counts[record[:4]] += 1
            file.write(f"|{record}|\n")

        def close(block, still_to_come):
            lines = sum(count for code, count in counts.items() if code[0] == block)
            put(f"{block}990|{lines + still_to_come}")

        put("0000|01122026|31122026|Pão de Ló")
        taxes = []
        for block, records in ("0", catalog(stores, products)), ("C", sales(stores, taxes)), ("E", taxes):
            put(f"{block}001|0")
            for record in records:
                if record[:4] not in omitted:
                    put(record)
            close(block, 1)

        put("9001|0")
        for code, count in {**counts, "9900": len(counts) + 3, "9990": 1, "9999": 1}.items():
            put(f"9900|{code}|{count}")
        close("9", 2)
        put(f"9999|{sum(counts.values()) + 1}")


def run(register, *options):
    start = time.monotonic()
    command = [os.environ["PROGRAM"], register, "-l", LAYOUT, "-o", "out", *options]
    ran = subprocess.run(command, stderr=subprocess.PIPE, text=True)
    print(f"{register} with {len(options)} options took {time.monotonic() - start:.1f} s")
    return ran.returncode, ran.stderr.splitlines()


def misfile(report):
    """Adds a cent to the tax in each C190, and returns how many that makes for each store."""
    counts = Counter()
    with open("register", encoding="latin-1") as source:
        with open("misfiled", "w", encoding="latin-1", newline="\r\n") as target:
            for number, line in enumerate(source, 1):
                fields = line.split("|")
                if fields[1] == "C010":
                    store = fields[2]
                elif fields[1] == "C100":
                    parent_number, parent = number, line
                elif fields[1] == "C190":
                    tax = fields[5]
                    fields[5] = money(int(tax.replace(",", "")) + 1)
                    start = f"|{parent_number}|{store}|C190|CFOP=5102 RATE={fields[3]}"
                    report.write(f"{start}|TAX|{fields[5]}|{tax}|-0,01{parent}")
                    counts[store] += 1
                target.write("|".join(fields))
    return counts


write_register("register", STORES, range(PRODUCTS))
for chosen in ["007", "031"], STORES:
    write_register("expected", chosen, needed_by(chosen))
    options = [f"--store={store}" for store in chosen]
    assert run("register", *options) == (0, [])
    assert filecmp.cmp("out", "expected", shallow=False), f"the extract of {chosen} differs"

assert run("register", "--compare") == (0, [])
assert Path("out").read_bytes() == f"{HEADING}\r\n|END|0|\r\n".encode()

with open("report", "w", encoding="latin-1", newline="\r\n") as report:
    print(HEADING, file=report)
    misfiled = misfile(report)
    print(f"|END|{sum(misfiled.values())}|", file=report)
assert run("misfiled", "--compare") == (4, [])
assert filecmp.cmp("out", "report", shallow=False), "the report differs"

warning = 'store-extract: warning: C190 of store "{}" differs from what was filed in {} sums (see --compare)'
assert run("misfiled", *options) == (0, [warning.format(store, misfiled[store]) for store in STORES])
assert filecmp.cmp("out", "expected", shallow=False), "the filed summaries changed the extract"

omit = ["--omit", "0210", "--omit", "E200"]
write_register("expected", ["007", "031"], sold_by(["007", "031"]), omitted=["0210", "E200"])
assert run("register", "--store=007", "--store=031", *omit) == (0, [])
assert filecmp.cmp("out", "expected", shallow=False), "the extract with omitted records differs"
assert run("misfiled", "--compare", *omit) == (4, [])
assert filecmp.cmp("out", "report", shallow=False), "omitting changed the report"
