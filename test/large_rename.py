#!/usr/bin/env python3
"""Renames small and large plots among a million treatments, whether they merge or clash."""
import datetime

from turf import expect


def lines_of(plot, days, note="iron"):
    return "".join(f"{plot}\t{day}\tspray\t{note}\n" for day in days)


days = [str(datetime.date(2000, 1, 1) + datetime.timedelta(day)) for day in range(900_000)]
mistyped, right, seeded, limed = days[::2], days[::3], days[:1_620], days[::4]
sheet = lines_of("Green-7", mistyped) + lines_of("green-7", right) + lines_of("nursery", seeded)
tee = lines_of("tee-1", limed, "lime")
clashes = "".join(f"turf: both plots have {day} spray, with different notes\n" for day in limed)

expect(["import", "-"], "added 976,620, skipped 0\n", sheet=sheet + tee)
expect(["recover"], "recovered 976,620 treatments\n")
expect(["rename", "nursery", "green-19"], "renamed 1,620 treatments\n")
expect(["rename", "Green-7", "green-7"], "renamed 450,000 treatments\n")
expect(["rename", "green-7", "tee-1"], "", 1, clashes)
expect(["rename", "green-7", "verge"], "renamed 600,000 treatments\n")
verge = lines_of("verge", sorted({*mistyped, *right}))
expect(["scan"], lines_of("green-19", seeded) + tee + verge)
