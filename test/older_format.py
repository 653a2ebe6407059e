# Writes a table in the first version of the format. It does so without the program's help, so that
# a slip in the program's own writer can't hide one in its reader.
import struct

half, slots, seed = 512, 51, 1
mask = 2**64 - 1


def rotate(x, bits):
    return (x << bits | x >> 64 - bits) & mask


def sip_rounds(count, a, b, c, d):
    for _ in range(count):
        a, c = a + b & mask, c + d & mask
        b, d = rotate(b, 13) ^ a, rotate(d, 16) ^ c
        a, c = rotate(a, 32) + d & mask, c + b & mask
        b, d, c = rotate(b, 17) ^ c, rotate(d, 21) ^ a, rotate(c, 32)
    return a, b, c, d


def siphash(field):
    a, b, c, d = struct.unpack(">4Q", b"somepseudorandomlygeneratedbytes")
    a, c = a ^ seed, c ^ seed
    for word in struct.unpack("<6Q", field) + (len(field) << 56,):
        a, b, c, d = sip_rounds(2, a, b, c, d ^ word)
        a ^= word
    a, b, c, d = sip_rounds(4, a, b, c ^ 0xFF, d)
    return a ^ b ^ c ^ d


crc_table = list(range(256))
for _ in range(8):
    crc_table = [crc >> 1 ^ 0x82F63B78 * (crc & 1) for crc in crc_table]


def sealed(contents):
    body, crc = contents.ljust(4092, b"\0"), 0xFFFFFFFF
    for byte in body:
        crc = crc >> 8 ^ crc_table[(crc ^ byte) & 0xFF]
    return struct.pack("<I", crc ^ 0xFFFFFFFF) + body


def older_table(lines):
    pages = [[] for _ in range(1 + 2 * half)]
    for line in lines:
        slot = struct.pack("48s16s16s", *line.encode().split())
        high, low = divmod(siphash(slot[:48]), 2**32)
        homes = pages[1 + (low * half >> 32)], pages[1 + half + (high * half >> 32)]
        min(homes, key=len).append(slot)
    assert max(map(len, pages)) <= slots

    header = b"cuckoo file\x01" + struct.pack("<QI3B", seed, half, slots, 16, 2)
    blocks = [struct.pack("<IQ", len(page), n) + b"".join(page) for n, page in enumerate(pages)]
    return sealed(header) + bytes(4096) + b"".join(map(sealed, blocks))
