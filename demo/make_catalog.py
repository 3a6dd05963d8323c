"""Writes a catalog of made-up films: python3 make_catalog.py FOLDER [FILMS [TRACKS [CUES]]]

Each film has a template timed to 23.976 frames a second. The other tracks are made from it as
translators would, and a track's name says what was done to it.
"""
import itertools
import random
import sys
from pathlib import Path

FRAME = 1001 / 24

# Each script's consonants and vowels, and what it puts between words.
LATIN = ("tnsrhldcmpbg", "eaoiu", " ")
ACCENTED = ("tnsrhldcmpšž", "eaoiuéá", " ")
CYRILLIC = ("тнсрвлкмдпзб", "оеаиуя", " ")
GREEK = ("τνσρκπμλδγθχ", "αοειηυ", " ")
ARABIC = ("لمنربتدسكعهف", "اويةأ", " ")
DEVANAGARI = ("करनसतमहलपयदब", "ािीेोु", " ")
THAI = ("นรกมงยวดทสลค", "าอิีัุ", "")
CHINESE = ([chr(0x4E00 + 7 * i) for i in range(1500)], [""], "")
SCRIPTS = [LATIN, ACCENTED, LATIN, CYRILLIC, GREEK, LATIN, ACCENTED, LATIN, LATIN, CYRILLIC]
SCRIPTS += [LATIN, ARABIC, ACCENTED, DEVANAGARI, LATIN, THAI, LATIN, CHINESE, ACCENTED, LATIN]
KINDS = ["copy", "reworked", "shifted", "pal", "extended", "loose", "pal-extended", "forced"]


def template(rng, count):
    cues, frame = [], 700
    for _ in range(count):
        start = frame + (2 if rng.random() < 0.5 else 5 + int(rng.expovariate(1 / 70)))
        frame = start + rng.randint(20, 60) + rng.randint(0, 60)
        cues.append((start, frame))
    return cues


def rework(rng, cues):
    """Drops, splits, merges or nudges about one cue in five."""
    result = []
    for start, end in cues:
        roll = rng.random()
        if roll < 0.02:
            continue
        if roll < 0.07:
            middle = rng.randint(start + 8, end - 8)
            result += [(start, middle), (middle + 2, end)]
        elif roll < 0.14 and result and start - result[-1][1] < 12:
            result[-1] = (result[-1][0], end)
        elif roll < 0.22:
            result.append((start, end + rng.randint(-6, 12)))
        else:
            result.append((start, end))
    return result


def extend(rng, cues):
    """Inserts three scenes."""
    for _ in range(3):
        at = rng.randrange(1, len(cues))
        scene = [(start + cues[at - 1][1], end + cues[at - 1][1]) for start, end in template(rng, 25)]
        length = scene[-1][1] - cues[at - 1][1] + rng.randint(24, 200)
        cues = cues[:at] + scene + [(start + length, end + length) for start, end in cues[at:]]
    return cues


def timings(rng, cues, kind):
    if kind == "forced":
        cues = [cue for cue in cues if rng.random() < 0.03]
    elif kind not in ("template", "copy"):
        cues = rework(rng, cues)
    if "extended" in kind:
        cues = extend(rng, cues)
    if kind == "loose":
        cues = [(start + round(rng.gauss(0, 2)), end + round(rng.gauss(0, 3))) for start, end in cues]
    frame = 40 if "pal" in kind else FRAME
    offset = rng.randint(-9000, 9000) if kind == "shifted" else 0
    return [(int(start * frame) + offset, int(end * frame) + offset) for start, end in cues]


def language(seed):
    """Returns a vocabulary, cumulative weights that follow Zipf's law, and the space between words."""
    rng = random.Random(seed)
    consonants, vowels, space = SCRIPTS[seed % len(SCRIPTS)]
    words = [
        "".join(rng.choice(consonants) + rng.choice(vowels) for _ in range(1 + len(str(rank)) * 2 // 3))
        for rank in range(5000)
    ]
    return words, list(itertools.accumulate(1 / rank for rank in range(1, 5001))), space


def clock(time, mark):
    return f"{time // 3600000:02}:{time // 60000 % 60:02}:{time // 1000 % 60:02}{mark}{time % 1000:03}"


def render(rng, cues, vocabulary, is_webvtt):
    words, weights, space = vocabulary
    mark = "." if is_webvtt else ","
    blocks = ["WEBVTT\n"] if is_webvtt else []
    for number, (start, end) in enumerate(cues, 1):
        said = rng.choices(words, cum_weights=weights, k=rng.randint(2, 11))
        lines = [said] if len(said) < 8 else [said[: len(said) // 2], said[len(said) // 2 :]]
        text = "\n".join(space.join(line) for line in lines).capitalize()
        label = "" if is_webvtt else f"{number}\n"
        blocks.append(f"{label}{clock(start, mark)} --> {clock(end, mark)}\n{text}.\n")
    return "\n".join(blocks).encode()


def main(folder, films=1, tracks=40, cue_count=1500):
    languages = [language(seed) for seed in range(tracks)]
    for film in range(films):
        rng = random.Random(film)
        path = Path(folder, f"film-{film:04}")
        path.mkdir(parents=True)
        cues = template(rng, cue_count)
        for track in range(tracks):
            kind = KINDS[(track - 1) % len(KINDS)] if track else "template"
            is_webvtt = track % 7 == 6
            text = render(rng, timings(rng, cues, kind), languages[track], is_webvtt)
            (path / f"{track:02}-{kind}.{'vtt' if is_webvtt else 'srt'}").write_bytes(text)


main(sys.argv[1], *map(int, sys.argv[2:]))
