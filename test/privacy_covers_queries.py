#!/usr/bin/env python3
"""Fails if a query that a recruiter can call isn't in src/privacy.stet, which no proof would notice."""
import re
from queries import SOURCE, all_queries

open_to_recruiters = {
    f"{module}.{name}" for module, name, parameters in all_queries() if not re.search(r": Staff\b", parameters)
}
proved = set(re.findall(r"@answer_alike\(db => (\w+\.\w+)\(", (SOURCE / "privacy.stet").read_text()))

assert open_to_recruiters >= proved, f"these weren't found as queries: {proved - open_to_recruiters}"
assert open_to_recruiters == proved, f"add these to src/privacy.stet: {open_to_recruiters - proved}"
print(f"{len(proved)} queries")
