#!/usr/bin/env python3
"""Runs the built program, $PROGRAM, on a large library, and compares it with a regex scan.

It writes its groups where it runs. No check alters a group that it's given, so they can go in any
order. An argument sets the number of stories, for timing.
"""
import itertools
import os
import random
import re
import resource
import shutil
import subprocess
import sys
import time
import timeit
from pathlib import Path

STORIES = int(sys.argv[1]) if len(sys.argv) > 1 else 1000
WORDS_PER_STORY = 1000
SOFT = {"p": "b", "t": "d", "c": "g", "b": "f", "d": "dd", "g": "", "m": "f", "ll": "l", "rh": "r"}
WORD = re.compile(r"(?:(?<=[^\W\d_])['’])?[^\W\d_]+(?:-[^\W\d_]+)*")

rng = random.Random(1)


def any_form(syllables):
    consonants = "b c ch d f g gw h ll m n p rh s t".split()
    vowels = "a e i o u w y".split() * 8 + ["â", "ŵ", "ŷ"]
    return "".join(rng.choice(consonants) + rng.choice(vowels) for _ in range(syllables))


def softened(form):
    return next((SOFT[old] + form[len(old):] for old in SOFT if form.startswith(old)), form)


def write_group(folder):
    """Returns the stories by name, and the words that have a clipped form.

    The stories' words follow Zipf's law, as a real library's do.
    """
    lengths = [1] * 60 + [2] * 3000 + [3] * 50_000
    forms = list(dict.fromkeys(["y", "yn", "i", "'r"] + [any_form(n) for n in lengths]))
    (folder / "readers").mkdir(parents=True)
    (folder / "stories").mkdir()
    # Every tenth form has a clipped one. Of Ann's words, every seventh is only on her list.
    known = forms[:5000]
    clipped = {"r", *forms[::10]}
    rows = sorted({*forms, *(f"'{word}" for word in clipped)} - {*known[::7]})
    (folder / "dictionary.txt").write_text("".join(f"{form} | meaning\n" for form in rows), "utf-8")
    pairs = " ".join(f"{old}>{new}" for old, new in SOFT.items())
    (folder / "changes.txt").write_text(f"soft | {pairs} | y yn i 'r\n", "utf-8")
    (folder / "readers/ann.txt").write_text("\n".join(known), "utf-8")

    weights = list(itertools.accumulate(1 / rank for rank in range(1, len(forms) + 1)))
    stories = {}
    for number in range(STORIES):
        chosen = rng.choices(forms, cum_weights=weights, k=WORDS_PER_STORY)
        shapes = rng.choices([str, softened, str.title], [15, 4, 1], k=WORDS_PER_STORY)
        gaps = rng.choices([" ", ", ", ".\n", "’r ", " '", " ‘"], [30, 2, 2, 1, 1, 1], k=WORDS_PER_STORY)
        text = "".join(shape(form) + gap for form, shape, gap in zip(chosen, shapes, gaps))
        stories[f"{number}.txt"] = text
        (folder / "stories" / f"{number}.txt").write_text(text, "utf-8")
    return stories, clipped


def copy_of(group, name):
    return Path(shutil.copytree(group, name))


def forms_of(group):
    """Returns the dictionary's forms, less the clipped ones."""
    return re.findall(r"^\w+", (group / "dictionary.txt").read_text("utf-8"), re.MULTILINE)


def with_one_long_line(group, stories):
    """Returns a copy with a story, `long`, that has all of the others on one line."""
    made = copy_of(group, "one-long-line")
    (made / "stories/long").write_text(" ".join(stories.values()).replace("\n", " "), "utf-8")
    return made


def with_endings(group):
    """Returns a copy with 100 endings, and each word of its story `long` with a way that it must get.

    In that story each of 50,000 forms has an ending, and every third a change.
    """
    made = copy_of(group, "endings")
    table = [(old, new + last) for old in ["", "a", "e", "ŵ"] for new in "aeiou" for last in "dlnst"]
    (made / "endings.txt").write_text("".join(f"{new} | {old}>{new}\n" for old, new in table), "utf-8")
    with open(made / "readers/ann.txt", "a", encoding="utf-8") as listed:
        listed.write("\n+ad +el\n")

    ways = []
    for at, form in enumerate(forms_of(made)):
        old, new = rng.choice([(old, new) for old, new in table if form.endswith(old)])
        word = form.removesuffix(old) + new
        ways.append((word if at % 3 else softened(word), f"{form}: meaning  [+{new} {old}>{new}]"))
    (made / "stories/long").write_text(", ".join(word for word, _ in ways), "utf-8")
    return made, ways


def run(command, group, *options, cores=4):
    """Runs the program for Ann, and returns what it prints."""
    start = time.monotonic()
    arguments, settings = [command, str(group), "ann", *options], {**os.environ, "STET_CORES": str(cores)}
    output = subprocess.run([os.environ["PROGRAM"], *arguments], env=settings, check=True, stdout=subprocess.PIPE)
    print(f"{' '.join(arguments)}: {time.monotonic() - start:.2f} s")
    return output.stdout.decode()


def work_for_order(group):
    """Returns the least processor time of three runs, which a busy machine affects less than the clock's."""

    def spent():
        return sum(resource.getrusage(resource.RUSAGE_CHILDREN)[:2])

    return min(timeit.repeat(lambda: run("order", group, cores=1), timer=spent, number=1, repeat=3))


def seconds_for(*arguments):
    """Returns the best of three runs, since the machine may be busy."""
    return min(timeit.repeat(lambda: run(*arguments), number=1, repeat=3))


def check_every_story(group, stories):
    rows = [line.split() for line in run("order", group).splitlines()[1:]]
    counts = [(name, len(WORD.findall(text))) for name, text in stories.items()]
    assert sorted((row[4], int(row[2])) for row in rows) == sorted(counts)
    shares = [float(row[1].rstrip("%")) for row in rows]
    assert shares == sorted(shares, reverse=True)
    assert len(re.findall("^== ", run("glossary", group), re.MULTILINE)) == STORIES


def check_one_core(group):
    for command in ["order", "glossary"]:
        assert run(command, group) == run(command, group, cores=1)


def check_places(group, clipped):
    """Every word of the story `long`, which is one line, is listed where the regex finds it."""
    text = (group / "stories/long").read_text("utf-8")
    listed = {}
    output = run("glossary", group, "long", "--all")
    for word, count, places in re.findall(r"^  (\S+).*  ×(\d+) at (.*)$", output, re.MULTILINE):
        assert int(count) == len(places.split())
        listed.update((place, word) for place in places.split())
    assert listed == {
        f"1:{word.start() + 1}": word[0].lower().replace("’", "'") for word in WORD.finditer(text)
    }

    after_apostrophe = re.findall(r"^  \S+ \(after '\)  ×\d+ at (.*)$", output, re.MULTILINE)
    assert set(" ".join(after_apostrophe).split()) == {
        f"1:{word.start() + 1}"
        for word in WORD.finditer(text)
        if text.endswith(("'", "‘"), 0, word.start()) and word[0].lower() in clipped
    }
    assert after_apostrophe and "(on your list)  [soft" in output


def check_short(group):
    """The short glossary has the full one's titles, headings and entries, and all of their ways."""

    def shorten(entry):
        ways = " | ".join(line[6:] for line in entry[2].splitlines())
        return f"{entry[1]} = {ways}\n" if ways else f"{entry[1]}\n"

    for options in [[], ["--all"]]:
        full = run("glossary", group, *options)
        expected = re.sub(r"^(  \S.*)  ×.*\n((?:    .*\n)*)", shorten, full, flags=re.MULTILINE)
        assert run("glossary", group, "--short", *options) == expected
        assert " | " in expected


def check_endings(group, ways):
    output = run("glossary", group, "long", "--all")
    shown = dict(re.findall(r"^  (\S+)  ×.*\n((?:    .*\n)*)", output, re.MULTILINE))
    assert all(way in shown[word] for word, way in ways)
    assert "\nNew endings\n" in output and "Not in the dictionary" not in output

    # Even with endings, a reader shouldn't wait more than a second for one story, or ten for the order.
    assert seconds_for("glossary", group, "0.txt") < 1
    assert seconds_for("order", group) < 10


def check_many_endings(with_few):
    """10,000 more endings that each fit one form should make little difference to the time."""
    group = copy_of(with_few, "many-endings")
    forms = forms_of(group)[::4][:10_000]
    assert len(forms) == 10_000
    table, reader = group / "endings.txt", group / "readers/ann.txt"
    few, known = table.read_text("utf-8"), reader.read_text("utf-8")
    (group / "stories/plurals").write_text(", ".join(f"{form}edd" for form in forms), "utf-8")
    usual = work_for_order(group)

    # They may come before the others or after them, and share a name or each have one. Ann lists them.
    slow = []
    for are_first, names in itertools.product([False, True], [["ad"] * len(forms), forms]):
        many = "".join(f"{name} | {form}>{form}edd\n" for name, form in zip(names, forms))
        table.write_text(many + few if are_first else few + many, "utf-8")
        reader.write_text(known + " ".join(f"+{name}" for name in dict.fromkeys(names)), "utf-8")
        if (work := work_for_order(group)) >= 3 * usual:
            slow.append(f"{work / usual:.0f} times")

        output = run("glossary", group, "plurals", "--all")
        assert set(re.findall(r"\[\+(\w+) (\w+)>\2edd\]", output)) == set(zip(names, forms))
    assert not slow, slow


plain = Path("plain")
library, clipped_words = write_group(plain)
one_long_line = with_one_long_line(plain, library)
endings, ways_with_endings = with_endings(plain)

check_every_story(plain, library)
check_one_core(plain)
check_places(one_long_line, clipped_words)
check_short(one_long_line)
check_endings(endings, ways_with_endings)
check_one_core(endings)
check_short(endings)
check_many_endings(endings)
