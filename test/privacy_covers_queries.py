#!/usr/bin/env python3
"""Fails if a query that a recruiter can call isn't in src/privacy.stet, which no proof would notice."""
import pathlib, re

SOURCE = pathlib.Path(__file__).resolve().parent.parent / "src"
QUERY = re.compile(r"^export query (\w+)\(([^)]*)", re.MULTILINE)

open_to_recruiters = {
    f"{file.stem}.{name}"
    for file in SOURCE.rglob("*.stet")
    for name, parameters in QUERY.findall(file.read_text())
    if not re.search(r": Staff\b", parameters)
}
proved = set(re.findall(r"@answer_alike\(db => (\w+\.\w+)\(", (SOURCE / "privacy.stet").read_text()))

assert open_to_recruiters >= proved, f"these weren't found as queries: {proved - open_to_recruiters}"
assert open_to_recruiters == proved, f"add these to src/privacy.stet: {open_to_recruiters - proved}"
print(f"{len(proved)} queries")
