"""Writes the parts of archives that pack would refuse to make, with the right checksums."""
import os, pathlib, struct, tempfile, zlib
from program import run

MASTER, LEANING, INDEPENDENT = range(3)
BLOCK_SIZE = 1 << 20


def leb128(number):
    return bytes([number]) if number < 128 else bytes([number & 127 | 128]) + leb128(number >> 7)


def fingerprint(data, size=None):
    return leb128(len(data) if size is None else size) + struct.pack("<I", zlib.crc32(data))


def archive(version, tracks):
    """A track is its name, its storage, its file's fingerprint, its timings and its words."""
    directory = b"".join(
        leb128(len(name)) + name.encode() + bytes([storage]) + original
        + fingerprint(timings) + fingerprint(words)
        for name, storage, original, timings, words in tracks)
    header = b"SUBS" + struct.pack("<BII", version, len(directory), zlib.crc32(directory))
    return b"".join([header, directory] + [section for track in tracks for section in track[3:]])


# In the second version, bits are kept as a string of digits until they're all there.
def size_bits(size):
    return f"{size + 1:b}".zfill(2 * (size + 1).bit_length() - 1)


def number_bits(number, count):
    """A list that only repeats one number, from 0 to 7."""
    def batch(size):
        if number == 0 or size == 0:
            return "0" * size.bit_length()
        return f"{size:b}" + size_bits(0) + size_bits(2 * number) + size_bits(1)

    return batch(4096) * (count // 4096) + batch(count % 4096)


def to_bytes(bits):
    bits += "0" * (-len(bits) % 8)
    return int(bits, 2).to_bytes(len(bits) // 8, "big")


FINEST_GRID = size_bits(6) + size_bits(0)


def cues(count):
    """Identical cues that lean on nothing. Their ticks are 0, and each time is 1 ms after that."""
    return to_bytes(
        FINEST_GRID + size_bits(count) + 2 * number_bits(0, count) + number_bits(1, 2 * count) + "1")


def packed_words(contents):
    with tempfile.TemporaryDirectory() as top:
        os.mkdir(f"{top}/film")
        pathlib.Path(f"{top}/film/track").write_bytes(contents)
        run("pack", f"{top}/film", f"{top}/packed")
        packed = pathlib.Path(f"{top}/packed").read_bytes()
    return packed[13 + struct.unpack_from("<I", packed, 5)[0] + len(cues(0)):]


def zeros(size):
    """Words of about this many zeros. It repeats a block from the middle of a shorter track."""
    fewer, more = (packed_words(bytes(blocks * BLOCK_SIZE)) for blocks in (5, 6))
    middle = len(fewer) // 2
    block = more[middle:middle + len(more) - len(fewer)]
    return fewer[:middle] + block * (size // BLOCK_SIZE - 5) + fewer[middle:]


KEPT, DROPPED = range(2)


def plan(step, scene_count, steps_each):
    """Leaning timings whose steps are all alike. They're only whole if they have no cues."""
    head = FINEST_GRID + 2 * size_bits(0) + size_bits(scene_count) + str(step)
    scene = 2 * size_bits(0) + size_bits(steps_each)
    return to_bytes(head + scene * scene_count + number_bits(0, scene_count * steps_each) + "01")


class OldEncoder:
    """The first version's arithmetic coder. A model is known by its name."""

    def __init__(self):
        self.low, self.high, self.output, self.flags = 0, 0xFFFFFFFF, bytearray(), {}

    def bit(self, bit, chance):
        middle = self.low + ((self.high - self.low) * chance >> 16)
        self.low, self.high = (self.low, middle) if bit else (middle + 1, self.high)
        while self.low >> 24 == self.high >> 24:
            self.output.append(self.low >> 24)
            self.low, self.high = (self.low & 0xFFFFFF) << 8, (self.high & 0xFFFFFF) << 8 | 0xFF

    def flag(self, name, bit):
        chance, seen = self.flags.get(name, (32768, 0))
        self.bit(bit, chance)
        chance += int(((65504 if bit else 32) - chance) / (seen + 2))
        self.flags[name] = chance, min(seen + 1, 250)

    def numbers(self, model, *numbers):
        for number in numbers:
            self.flag((model, "zero"), number == 0)
            if number == 0:
                continue
            self.flag((model, "negative"), False)
            width, digits = f"{number.bit_length() - 1:05b}", f"{number:b}"[1:]
            for i, digit in enumerate(width + digits[:3]):
                self.flag((model, (width + digits)[:i]), digit == "1")
            for digit in digits[3:]:
                self.bit(digit == "1", 32768)
        return self

    def finish(self):
        return bytes(self.output) + bytes([self.high >> 24])

    def run_on(self):
        """After this, billions of flags are set. So every number is 0, and every step is kept."""
        return bytes(self.output) + self.low.to_bytes(4, "big") + bytes(4_000_000)


def old_timings(*counts):
    return OldEncoder().numbers("grid", 6, 0).numbers("counts", *counts)


def old_words(size):
    return b"\1" + OldEncoder().numbers("size", size).numbers("census", *[0] * 256).run_on()
