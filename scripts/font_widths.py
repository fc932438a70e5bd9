"""Prints site/src/rules/font_widths.tsv, from a font's regular and bold TrueType files.

    python3 scripts/font_widths.py LiberationSans-Regular.ttf LiberationSans-Bold.ttf DejaVuSans.ttf

Each line has a regular width, a bold width and the characters that have them.

Liberation Sans 1 lacks "ʼ" and most Vietnamese letters. Chromium takes those from the third font,
and thickens them for bold, which leaves them as wide.
"""
import struct
import sys

LATIN = [*range(0x20, 0x7F), *range(0xA0, 0xAD), *range(0xAE, 0x180)]
CYRILLIC = [*range(0x401, 0x40D), *range(0x40E, 0x450), *range(0x451, 0x45D), 0x490, 0x491]
ROMANIAN = [*range(0x218, 0x21C)]
VIETNAMESE = [0x1A0, 0x1A1, 0x1AF, 0x1B0, *range(0x1EA0, 0x1EFA)]
GREEK = [code for code in range(0x386, 0x3CF) if chr(code).isalpha()]
PUNCTUATION = [ord(c) for c in "–—‘’‚“”„•…€№™ʼ"]
THIN_SPACE, NARROW_SPACE = SPACES = [0x2009, 0x202F]


def read_widths(path):
    font = open(path, "rb").read()

    def u16(at):
        return struct.unpack_from(">H", font, at)[0]

    def u32(at):
        return struct.unpack_from(">I", font, at)[0]

    tables = {font[at : at + 4]: u32(at + 8) for at in range(12, 12 + 16 * u16(4), 16)}
    assert u16(tables[b"head"] + 18) == 2048, "font.stet expects 2048 units to the em"
    cmap = tables[b"cmap"]
    records = range(cmap + 4, cmap + 4 + 8 * u16(cmap + 2), 8)
    unicode_map = next(cmap + u32(at + 4) for at in records if (u16(at), u16(at + 2)) == (3, 1))
    size = u16(unicode_map + 6)
    last_metric = u16(tables[b"hhea"] + 34) - 1

    widths = {}
    for at in range(unicode_map + 14, unicode_map + 14 + size, 2):
        start, delta, offset = (u16(at + 2 + size * column) for column in (1, 2, 3))
        for code in range(start, min(u16(at), 0xFFFE) + 1):
            glyph = u16(at + 2 + size * 3 + offset + 2 * (code - start)) if offset else code
            widths[code] = u16(tables[b"hmtx"] + 4 * min((glyph + delta) % 65536, last_metric))
    return widths


def drawn_widths(path, fallback_path):
    widths = read_widths(path)
    # If a font lacks these, a browser makes them a fifth of an em and half a space.
    spaces = {THIN_SPACE: round(2048 / 5), NARROW_SPACE: widths[0x20] // 2}
    return read_widths(fallback_path) | spaces | widths


regular, bold = (drawn_widths(path, sys.argv[3]) for path in sys.argv[1:3])
groups = {}
for code in LATIN + CYRILLIC + ROMANIAN + VIETNAMESE + GREEK + PUNCTUATION + SPACES:
    groups.setdefault((regular[code], bold[code]), []).append(chr(code))
for (regular_width, bold_width), characters in sorted(groups.items()):
    print(regular_width, bold_width, "".join(characters), sep="\t")
