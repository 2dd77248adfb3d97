"""Writes a large group's library, to time the program on: python3 slow/library.py FOLDER [STORIES [SHARE]]

It has a dictionary of 50,000 forms, the example's table of changes, a reader called ann who knows
the 3,000 commonest forms, and 15,000 stories of 200 to 10,000 words, about 30 million in all.
With a SHARE, such as 0.2, it has 100 endings too, and that share of its words are given one.
"""
import itertools
import random
import sys
from pathlib import Path

FORMS, KNOWN, STRANGERS = 50_000, 3_000, 200_000
CHANGES = (Path(__file__).parent / "../example/changes.txt").read_text("utf-8")
ONSETS = "b c c ch d d ff g g gw h ll m m n p rh s t t br cr tr gl".split() + [""] * 4
VOWELS = "a a a e e i o o u w y y ae ai ei wy".split()
CODAS = "n r l s dd th d f ch ll".split() + [""] * 14
ACCENTED = dict(zip("aeiouwy", "âêîôûŵŷ"))
ENDINGS = ["'r", "'n", "'i", "'u", "'w", "'m", "'th"]
SUFFIXES = "au iau ion on i ydd oedd od ed aid iaid ais aist odd och wyd ai ent wn wch ith iff er es est".split()
LAST_LETTERS = ["", "u", "o", "en"]
GAPS = {" ": 860, ", ": 60, ". ": 45, "? ": 4, "! ": 3, "; ": 3, " — ": 2, ".\n\n": 12, ": “": 3, ".” ": 3}

rng = random.Random(1)


def read_changes():
    """Returns the pairs that each word calls for."""
    called_for = {}
    for line in CHANGES.splitlines():
        if line and not line.startswith("#"):
            _, pairs, cues = line.split("|")
            for cue in cues.split():
                called_for.setdefault(cue, []).extend(pair.split(">") for pair in pairs.split())
    return called_for


def any_word(syllables):
    word = "".join(rng.choice(ONSETS) + rng.choice(VOWELS) + rng.choice(CODAS) for _ in range(syllables))
    if rng.random() < 0.07:
        at = rng.choice([at for at, letter in enumerate(word) if letter in ACCENTED])
        word = word[:at] + ACCENTED[word[at]] + word[at + 1:]
    return word


def new_words(count, taken):
    """Common words are short, as in real text."""
    words = []
    while len(words) < count:
        rank = len(taken)
        word = any_word(1 if rank < 300 else rng.choice([1, 2, 2] if rank < 3000 else [2, 2, 2, 3, 3]))
        if word not in taken:
            taken.add(word)
            words.append(word)
    return words


def zipf(count, shift):
    return list(itertools.accumulate(1 / (rank + shift) for rank in range(count)))


def changed(word, pairs):
    fitting = [new + word[len(old):] for old, new in pairs if word.startswith(old) and (old or word[0] in "aeiouwy")]
    return rng.choice(fitting) if fitting and fitting[0] else word


def inflected(word):
    last = next((letters for letters in LAST_LETTERS[1:] if word.endswith(letters)), "")
    return word.removesuffix(last) + rng.choice(SUFFIXES)


def write_library(folder, stories, share):
    called_for = read_changes()
    soft = called_for["am"]
    cues = [cue for cue in called_for if cue not in ENDINGS]
    cues.sort(key=len)
    taken = set(cues)
    forms = new_words(FORMS - len(cues) - len(ENDINGS), taken)
    for at, cue in enumerate(cues):
        forms.insert(at * 2, cue)
    strangers = [word.title() if rng.random() < 0.3 else word for word in new_words(STRANGERS, taken)]

    (folder / "readers").mkdir(parents=True)
    (folder / "stories").mkdir()
    (folder / "changes.txt").write_text(CHANGES, "utf-8")
    listed = (ENDINGS + forms)[:KNOWN]
    if share:
        table = [f"{new} | {old}>{new}\n" for new in SUFFIXES for old in LAST_LETTERS]
        (folder / "endings.txt").write_text("".join(table), "utf-8")
        listed += [f"+{name}" for name in SUFFIXES[::2]]
    (folder / "readers/ann.txt").write_text("\n".join(listed) + "\n", "utf-8")
    english = "to the of small old river house walk make green stone light field carry quiet".split()
    rows = [form for form in ENDINGS + forms for _ in range(1 + (rng.random() < 0.1))]
    (folder / "dictionary.txt").write_text(
        "".join(f"{form} | {' '.join(rng.sample(english, rng.randint(1, 3)))}\n" for form in sorted(rows)), "utf-8")

    form_weights, stranger_weights = zipf(len(forms), 2), zipf(len(strangers), 10)
    gap_weights = list(itertools.accumulate(GAPS.values()))
    for number in range(stories):
        size = min(10_000, 200 + int(rng.expovariate(1 / 1690)))
        apostrophe = rng.choice("'’")
        words = rng.choices(forms, cum_weights=form_weights, k=size)
        gaps = rng.choices(list(GAPS), cum_weights=gap_weights, k=size)
        text, before, width, starts_sentence = [], "", 0, True
        for word, gap in zip(words, gaps):
            if share and word not in called_for and rng.random() < share:
                word = inflected(word)
            if rng.random() < 0.107:
                word = rng.choices(strangers, cum_weights=stranger_weights)[0]
            elif before in called_for:
                word = changed(word, called_for[before])
            elif rng.random() < 0.11:
                word = changed(word, soft)
            before = word
            if starts_sentence:
                word = word[0].upper() + word[1:]
            if rng.random() < 0.072:
                before = rng.choices(ENDINGS, [50, 30, 10, 4, 3, 2, 1])[0]
                word += apostrophe + before[1:]
            width += len(word) + len(gap)
            if gap != " ":
                before = ""
            starts_sentence = gap[0] in ".?!"
            if width > 72 or gap[-1] == "\n":
                gap, width = gap[:-1] + "\n" if gap[-1] == " " else gap, 0
            text.append(word + gap)
        (folder / "stories" / f"story-{number:05}.txt").write_text("".join(text) + "\n", "utf-8")


if __name__ == "__main__":
    count = int(sys.argv[2]) if len(sys.argv) > 2 else 15_000
    write_library(Path(sys.argv[1]), count, float(sys.argv[3]) if len(sys.argv) > 3 else 0)
