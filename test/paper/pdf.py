"""Reads each page's size, its text and where that is from a PDF, as Chromium writes one."""
import collections
import re
import zlib

# The text is in the order it was drawn. A line break leaves no space, so all spaces are left out.
Page = collections.namedtuple("Page", "width height text runs")

# Letters that were drawn together, and about where their ink is, in points from the bottom left.
Run = collections.namedtuple("Run", "text left right bottom top")


def pages_of(pdf):
    objects = dict(re.findall(rb"(\d+) 0 obj\n(.*?)\nendobj", pdf, re.S))

    def linked(body, name):
        return objects[re.search(rb"/%s (\d+) 0 R" % name, body)[1]]

    def pages_under(node):
        kids = re.search(rb"/Kids \[(.*?)\]", node, re.S)
        if kids:
            return [page for kid in re.findall(rb"(\d+) 0 R", kids[1])
                    for page in pages_under(objects[kid])]

        fonts = {name: letters_of(stream_of(linked(linked(node, name), b"ToUnicode")))
                 for name in re.findall(rb"/(F\d+) \d+ 0 R", node)}
        size = re.search(rb"/MediaBox \[0 0 (\S+) (\S+)\]", node)
        runs = [it for it in runs_of(stream_of(linked(node, b"Contents")), fonts) if it.text]
        return [Page(float(size[1]), float(size[2]), "".join(it.text for it in runs), runs)]

    return pages_under(linked(linked(pdf[pdf.rindex(b"trailer"):], b"Root"), b"Pages"))


def stream_of(body):
    return zlib.decompressobj().decompress(body.split(b"stream\n", 1)[1])


def letters_of(table):
    """What each of a font's glyphs stands for, by its number in hex."""
    letters = {}
    for part in re.findall(rb"beginbfchar(.*?)endbfchar", table, re.S):
        for glyph, text in re.findall(rb"<(\w+)> <(\w+)>", part):
            letters[glyph] = bytes.fromhex(text.decode()).decode("utf-16-be")
    for part in re.findall(rb"beginbfrange(.*?)endbfrange", table, re.S):
        for first, last, start in re.findall(rb"<(\w+)> <(\w+)> <(\w+)>", part):
            for step, glyph in enumerate(range(int(first, 16), int(last, 16) + 1)):
                letters[b"%0*X" % (len(first), glyph)] = chr(int(start, 16) + step)
    return letters


# These are the operators that move or draw text, each with what comes before it.
STEP = re.compile(rb"^([qQ]|ET)$|^((?:\S+ ){6})(cm|Tm)$|/(F\d+) (\S+) Tf|(\S+) \S+ Td|<(\w+)> Tj", re.M)


def runs_of(contents, fonts):
    """Nothing that the site prints is turned, so a frame only needs a scale and a shift."""
    frames, text = [(1, 1, 0, 0)], ""
    for mark, numbers, move, font, size, advance, glyphs in STEP.findall(contents):
        scale_x, scale_y, x, y = frames[-1]
        if mark == b"q":
            frames.append(frames[-1])
        elif mark == b"Q":
            frames.pop()
        elif move:
            a, _, _, d, e, f = map(float, numbers.split())
            origin = (x + scale_x * e, y + scale_y * f)
            if move == b"cm":
                frames[-1] = (scale_x * a, scale_y * d, *origin)
            else:
                left, bottom = origin
                right = left
        elif font:
            letters, em = fonts[font], float(size) * scale_x
            digits = len(next(iter(letters)))
        elif advance:
            right += float(advance) * scale_x
        elif glyphs:
            text += "".join(letters[glyphs[at:at + digits]] for at in range(0, len(glyphs), digits))
        else:
            yield Run("".join(text.split()), left, right, bottom, bottom + 0.7 * em)
            text = ""
