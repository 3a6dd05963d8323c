"""Writes the parts of archives that pack would refuse to make, with the right checksums."""
import os, pathlib, struct, subprocess, tempfile, zlib

MASTER, LEANING, INDEPENDENT = range(3)
BLOCK_SIZE = 1 << 20


def leb128(number):
    return bytes([number]) if number < 128 else bytes([number & 127 | 128]) + leb128(number >> 7)


def fingerprint(data, size=None):
    return leb128(len(data) if size is None else size) + struct.pack("<I", zlib.crc32(data))


def archive(version, tracks):
    """A track is its name, its storage, its file's fingerprint, its timings and its words."""
    directory = b"".join(
        leb128(len(name)) + name.encode() + bytes([storage]) + original
        + fingerprint(timings) + fingerprint(words)
        for name, storage, original, timings, words in tracks)
    header = b"SUBS" + struct.pack("<BII", version, len(directory), zlib.crc32(directory))
    return b"".join([header, directory] + [section for track in tracks for section in track[3:]])


# In the second version, bits are kept as a string of digits until they're all there.
def size_bits(size):
    return f"{size + 1:b}".zfill(2 * (size + 1).bit_length() - 1)


def number_bits(number, count):
    """A list that only repeats one number, from 0 to 7."""
    def batch(size):
        if number == 0 or size == 0:
            return "0" * size.bit_length()
        return f"{size:b}" + size_bits(0) + size_bits(2 * number) + size_bits(1)

    return batch(4096) * (count // 4096) + batch(count % 4096)


def to_bytes(bits):
    bits += "0" * (-len(bits) % 8)
    return int(bits, 2).to_bytes(len(bits) // 8, "big")


FINEST_GRID = size_bits(6) + size_bits(0)


def cues(count):
    """Identical cues that lean on nothing. Their ticks are 0, and each time is 1 ms after that."""
    return to_bytes(
        FINEST_GRID + size_bits(count) + 2 * number_bits(0, count) + number_bits(1, 2 * count) + "1")


def packed_words(contents):
    with tempfile.TemporaryDirectory() as top:
        os.mkdir(f"{top}/film")
        pathlib.Path(f"{top}/film/track").write_bytes(contents)
        subprocess.run([os.environ["PROGRAM"], "pack", f"{top}/film", f"{top}/packed"], check=True)
        packed = pathlib.Path(f"{top}/packed").read_bytes()
    return packed[13 + struct.unpack_from("<I", packed, 5)[0] + len(cues(0)):]


def zeros(size):
    """Words of about this many zeros. It repeats a block from the middle of a shorter track."""
    fewer, more = (packed_words(bytes(blocks * BLOCK_SIZE)) for blocks in (5, 6))
    middle = len(fewer) // 2
    block = more[middle:middle + len(more) - len(fewer)]
    return fewer[:middle] + block * (size // BLOCK_SIZE - 5) + fewer[middle:]
