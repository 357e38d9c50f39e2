"""Makes the backups that the program is timed on: python3 bench/make_loads.py FOLDER [SEED]

`large` and `small` are family backups, in pieces of 1 MiB and of 4 KiB. The others are unlike them,
to show whether a change only suits those two. Source code and prose come from Python's library.
"""
import datetime
import math
import random
import sys
import sysconfig
import textwrap
import zlib
from pathlib import Path
from pydoc_data.topics import topics

rng = random.Random(int(sys.argv[2]) if len(sys.argv) > 2 else 1)
sources = [path.read_bytes() for path in sorted(Path(sysconfig.get_path("stdlib")).glob("*.py"))]
words = [word for topic in topics.values() for word in topic.split() if word.rstrip(".,").isalpha()]
followers = {}
for word, follower in zip(words, words[1:] + words[:1]):
    followers.setdefault(word, []).append(follower)


def prose(size):
    """Returns a letter whose words follow one another as the manual's do, with its own names."""
    text, word, width = "", rng.choice(words), rng.choice([64, 72, 80])
    names = []
    while len(text) < size:
        names = names[-3:] + ["".join(rng.choices("aeioulmnrstbdk", k=rng.randint(5, 9))).title()]
        paragraph = []
        for _ in range(rng.randint(40, 160)):
            word = rng.choice(followers[word])
            paragraph.append(rng.choice(names) if rng.random() < 0.04 else word)
        text += textwrap.fill(" ".join(paragraph), width) + "\n\n"
    return text.encode()[:size]


def ledger(size):
    day, text = datetime.date(rng.randint(1950, 2020), 1, 1), "date,payee,amount\n"
    while len(text) < size:
        day += datetime.timedelta(rng.randrange(3))
        payee = rng.choice(["rent", "grocer", "fuel", "school fees", "gift", "doctor", "books"])
        text += f"{day},{payee},{rng.randrange(20000) / 100:.2f}\n"
    return text.encode()[:size]


def source(size):
    text = b""
    while len(text) < size:
        whole = rng.choice(sources)
        text += whole[rng.randrange(max(len(whole) - size, 1)):]
    return text[:size]


def spread(low, high):
    """Returns a size, with as many from each doubling as from the next."""
    return round(math.exp(rng.uniform(math.log(low), math.log(high))))


def texts(count, low, high):
    return [(prose, ledger, source)[number % 3](spread(low, high)) for number in range(count)]


def save(label, files, next_size, lost_share=0.02):
    pieces = []
    for file in files:
        at = 0
        while at < len(file):
            pieces.append(file[at:at + next_size()])
            at += len(pieces[-1])
    rng.shuffle(pieces)
    del pieces[:round(len(pieces) * lost_share)]

    folder = Path(sys.argv[1], label)
    (folder / "pieces").mkdir(parents=True)
    for number, piece in enumerate(pieces):
        (folder / f"pieces/{number}").write_bytes(piece)
    (folder / "index").write_text("".join(
        f"{zlib.crc32(file):08x} {len(file)} box {number % 10}/{number}\n"
        for number, file in enumerate(files)))
    print(f"{label}: {len(files)} files, {len(pieces)} pieces, {sum(map(len, pieces)):,} bytes")


photos = [rng.randbytes(rng.randint(300_000, 4_000_000)) for _ in range(150)]
save("large", photos + texts(300, 500, 200_000), lambda: 1 << 20)
photos = [rng.randbytes(spread(20_000, 100_000)) for _ in range(60)]
save("small", photos + texts(200, 2_000, 60_000), lambda: 4096)

save("tiny", [b"123456789"], lambda: 4, 0)
photos = [rng.randbytes(rng.randint(10_000, 400_000)) for _ in range(100)]
save("uneven", photos + texts(20, 2_000, 900_000), lambda: rng.randint(20_000, 120_000))
save("fine", texts(30, 5_000, 60_000), lambda: 1024, 0)
save("deep", [rng.randbytes(14 * 512)], lambda: 512, 0)
