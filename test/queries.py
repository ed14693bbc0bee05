"""Finds the server's queries in its source, so that a script covers one that's added later."""
import pathlib, re

SOURCE = pathlib.Path(__file__).resolve().parent.parent / "src"
QUERY = re.compile(r"^export query (\w+)\(([^)]*)", re.MULTILINE)


def all_queries():
    """Returns each query's module, its name and the text of its parameters."""
    files = sorted(SOURCE.rglob("*.stet"))
    return [(file.stem, name, parameters) for file in files for name, parameters in QUERY.findall(file.read_text())]
