#!/usr/bin/env python3
"""Runs the built program, $PROGRAM, on a large library, and compares it with a regex scan.

It writes the folder `group` where it runs. An argument sets the number of stories, for timing.
"""
import itertools
import os
import random
import re
import resource
import subprocess
import sys
import time
import timeit
from pathlib import Path

STORIES = int(sys.argv[1]) if len(sys.argv) > 1 else 1000
WORDS_PER_STORY = 1000
SOFT = {"p": "b", "t": "d", "c": "g", "b": "f", "d": "dd", "g": "", "m": "f", "ll": "l", "rh": "r"}
WORD = re.compile(r"(?:(?<=[^\W\d_])['’])?[^\W\d_]+(?:-[^\W\d_]+)*")

rng = random.Random(1)


def any_form(syllables):
    consonants = "b c ch d f g gw h ll m n p rh s t".split()
    vowels = "a e i o u w y".split() * 8 + ["â", "ŵ", "ŷ"]
    return "".join(rng.choice(consonants) + rng.choice(vowels) for _ in range(syllables))


def softened(form):
    return next((SOFT[old] + form[len(old):] for old in SOFT if form.startswith(old)), form)


def write_group(folder):
    """Returns the stories by name, and the words that have a clipped form.

    The stories' words follow Zipf's law, as a real library's do.
    """
    lengths = [1] * 60 + [2] * 3000 + [3] * 50_000
    forms = list(dict.fromkeys(["y", "yn", "i", "'r"] + [any_form(n) for n in lengths]))
    (folder / "readers").mkdir(parents=True)
    (folder / "stories").mkdir()
    # Every tenth form has a clipped one. Of Ann's words, every seventh is only on her list.
    known = forms[:5000]
    clipped = {"r", *forms[::10]}
    rows = sorted({*forms, *(f"'{word}" for word in clipped)} - {*known[::7]})
    (folder / "dictionary.txt").write_text("".join(f"{form} | meaning\n" for form in rows), "utf-8")
    pairs = " ".join(f"{old}>{new}" for old, new in SOFT.items())
    (folder / "changes.txt").write_text(f"soft | {pairs} | y yn i 'r\n", "utf-8")
    (folder / "readers/ann.txt").write_text("\n".join(known), "utf-8")

    weights = list(itertools.accumulate(1 / rank for rank in range(1, len(forms) + 1)))
    stories = {}
    for number in range(STORIES):
        chosen = rng.choices(forms, cum_weights=weights, k=WORDS_PER_STORY)
        shapes = rng.choices([str, softened, str.title], [15, 4, 1], k=WORDS_PER_STORY)
        gaps = rng.choices([" ", ", ", ".\n", "’r ", " '", " ‘"], [30, 2, 2, 1, 1, 1], k=WORDS_PER_STORY)
        text = "".join(shape(form) + gap for form, shape, gap in zip(chosen, shapes, gaps))
        stories[f"{number}.txt"] = text
        (folder / "stories" / f"{number}.txt").write_text(text, "utf-8")
    return stories, clipped


def run(*arguments, cores=4):
    start = time.monotonic()
    command, settings = [os.environ["PROGRAM"], *arguments], {**os.environ, "STET_CORES": str(cores)}
    output = subprocess.run(command, env=settings, check=True, stdout=subprocess.PIPE)
    print(f"{' '.join(arguments)}: {time.monotonic() - start:.2f} s")
    return output.stdout.decode()


def check_order(stories):
    rows = [line.split() for line in run("order", "group", "ann").splitlines()[1:]]
    counts = [(name, len(WORD.findall(text))) for name, text in stories.items()]
    assert sorted((row[4], int(row[2])) for row in rows) == sorted(counts)
    shares = [float(row[1].rstrip("%")) for row in rows]
    assert shares == sorted(shares, reverse=True)


def check_one_long_line(stories, clipped):
    text = " ".join(stories.values()).replace("\n", " ")
    Path("group/stories/long").write_text(text, "utf-8")
    listed = {}
    output = run("glossary", "group", "ann", "long", "--all")
    for word, count, places in re.findall(r"^  (\S+).*  ×(\d+) at (.*)$", output, re.MULTILINE):
        assert int(count) == len(places.split())
        listed.update((place, word) for place in places.split())
    assert listed == {
        f"1:{word.start() + 1}": word[0].lower().replace("’", "'") for word in WORD.finditer(text)
    }

    after_apostrophe = re.findall(r"^  \S+ \(after '\)  ×\d+ at (.*)$", output, re.MULTILINE)
    assert set(" ".join(after_apostrophe).split()) == {
        f"1:{word.start() + 1}"
        for word in WORD.finditer(text)
        if text.endswith(("'", "‘"), 0, word.start()) and word[0].lower() in clipped
    }
    assert after_apostrophe and "(on your list)  [soft" in output


def check_short():
    """The short glossary has the full one's titles, headings and entries, and all of their ways."""

    def shorten(entry):
        ways = " | ".join(line[6:] for line in entry[2].splitlines())
        return f"{entry[1]} = {ways}\n" if ways else f"{entry[1]}\n"

    for options in [[], ["--all"]]:
        full = run("glossary", "group", "ann", *options)
        expected = re.sub(r"^(  \S.*)  ×.*\n((?:    .*\n)*)", shorten, full, flags=re.MULTILINE)
        assert run("glossary", "group", "ann", "--short", *options) == expected
        assert " | " in expected


def check_endings():
    """Adds 100 endings, and a story in which each of 50,000 forms has one, and every third a change."""
    table = [(old, new + last) for old in ["", "a", "e", "ŵ"] for new in "aeiou" for last in "dlnst"]
    Path("group/endings.txt").write_text("".join(f"{new} | {old}>{new}\n" for old, new in table), "utf-8")
    with open("group/readers/ann.txt", "a", encoding="utf-8") as listed:
        listed.write("\n+ad +el\n")

    forms = re.findall(r"^\w+", Path("group/dictionary.txt").read_text("utf-8"), re.MULTILINE)
    ways = []
    for at, form in enumerate(forms):
        old, new = rng.choice([(old, new) for old, new in table if form.endswith(old)])
        word = form.removesuffix(old) + new
        ways.append((word if at % 3 else softened(word), f"{form}: meaning  [+{new} {old}>{new}]"))
    Path("group/stories/long").write_text(", ".join(word for word, _ in ways), "utf-8")

    output = run("glossary", "group", "ann", "long", "--all")
    shown = dict(re.findall(r"^  (\S+)  ×.*\n((?:    .*\n)*)", output, re.MULTILINE))
    assert all(way in shown[word] for word, way in ways)
    assert "\nNew endings\n" in output and "Not in the dictionary" not in output

    # The ticket gives one story a second, and the order seconds.
    assert seconds_for("glossary", "group", "ann", "0.txt") < 1
    assert seconds_for("order", "group", "ann") < 10
    for command in ["order", "glossary"]:
        assert run(command, "group", "ann") == run(command, "group", "ann", cores=1)


def check_many_endings():
    """Adds 10,000 endings that each fit one form, which should make little difference to the time."""
    forms = re.findall(r"^\w+", Path("group/dictionary.txt").read_text("utf-8"), re.MULTILINE)[::4][:10_000]
    assert len(forms) == 10_000
    table, reader = Path("group/endings.txt"), Path("group/readers/ann.txt")
    few, known = table.read_text("utf-8"), reader.read_text("utf-8")
    Path("group/stories/plurals").write_text(", ".join(f"{form}edd" for form in forms), "utf-8")
    usual = work_for_order()

    # They may come before the others or after them, and share a name or each have one. Ann lists them.
    slow = []
    for are_first, names in itertools.product([False, True], [["ad"] * len(forms), forms]):
        many = "".join(f"{name} | {form}>{form}edd\n" for name, form in zip(names, forms))
        table.write_text(many + few if are_first else few + many, "utf-8")
        reader.write_text(known + " ".join(f"+{name}" for name in dict.fromkeys(names)), "utf-8")
        if (work := work_for_order()) >= 3 * usual:
            slow.append(f"{work / usual:.0f} times")

        output = run("glossary", "group", "ann", "plurals", "--all")
        assert set(re.findall(r"\[\+(\w+) (\w+)>\2edd\]", output)) == set(zip(names, forms))
    assert not slow, slow


def work_for_order():
    """Returns the least processor time of three runs, which a busy machine affects less than the clock's."""

    def spent():
        return sum(resource.getrusage(resource.RUSAGE_CHILDREN)[:2])

    return min(timeit.repeat(lambda: run("order", "group", "ann", cores=1), timer=spent, number=1, repeat=3))


def seconds_for(*arguments):
    """Returns the best of three runs, since the machine may be busy."""
    return min(timeit.repeat(lambda: run(*arguments), number=1, repeat=3))


library, clipped_words = write_group(Path("group"))
check_order(library)
assert len(re.findall("^== ", run("glossary", "group", "ann"), re.MULTILINE)) == STORIES
for each in ["order", "glossary"]:
    assert run(each, "group", "ann") == run(each, "group", "ann", cores=1)
check_one_long_line(library, clipped_words)
check_short()
check_endings()
check_short()
check_many_endings()
