"""Reads each page's size and text from a PDF, as Chromium writes one."""
import collections
import re
import zlib

# The text is in the order it was drawn. A line break leaves no space, so all spaces are left out.
Page = collections.namedtuple("Page", "width height text")


def pages_of(pdf):
    objects = dict(re.findall(rb"(\d+) 0 obj\n(.*?)\nendobj", pdf, re.S))

    def linked(body, name):
        return objects[re.search(rb"/%s (\d+) 0 R" % name, body)[1]]

    def pages_under(node):
        kids = re.search(rb"/Kids \[(.*?)\]", node, re.S)
        if kids:
            return [page for kid in re.findall(rb"(\d+) 0 R", kids[1])
                    for page in pages_under(objects[kid])]

        fonts = {name: letters_of(stream_of(linked(linked(node, name), b"ToUnicode")))
                 for name in re.findall(rb"/(F\d+) \d+ 0 R", node)}
        size = re.search(rb"/MediaBox \[0 0 (\S+) (\S+)\]", node)
        text = text_of(stream_of(linked(node, b"Contents")), fonts)
        return [Page(float(size[1]), float(size[2]), "".join(text.split()))]

    return pages_under(linked(linked(pdf[pdf.rindex(b"trailer"):], b"Root"), b"Pages"))


def stream_of(body):
    return zlib.decompressobj().decompress(body.split(b"stream\n", 1)[1])


def letters_of(table):
    """What each of a font's glyphs stands for, by its number in hex."""
    letters = {}
    for part in re.findall(rb"beginbfchar(.*?)endbfchar", table, re.S):
        for glyph, text in re.findall(rb"<(\w+)> <(\w+)>", part):
            letters[glyph] = bytes.fromhex(text.decode()).decode("utf-16-be")
    for part in re.findall(rb"beginbfrange(.*?)endbfrange", table, re.S):
        for first, last, start in re.findall(rb"<(\w+)> <(\w+)> <(\w+)>", part):
            for step, glyph in enumerate(range(int(first, 16), int(last, 16) + 1)):
                letters[b"%0*X" % (len(first), glyph)] = chr(int(start, 16) + step)
    return letters


def text_of(contents, fonts):
    text = ""
    for font, glyphs in re.findall(rb"/(F\d+) \S+ Tf|<(\w+)> Tj", contents):
        if font:
            letters = fonts[font]
            digits = len(next(iter(letters)))
        text += "".join(letters[glyphs[at:at + digits]] for at in range(0, len(glyphs), digits))
    return text
