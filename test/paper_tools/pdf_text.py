"""Reads the text on each page of a PDF. It only knows the kind that Chromium writes."""
import re
import unicodedata
import zlib


def pages(pdf):
    """Each page's text in the order it's drawn, without spaces, since lines may wrap anywhere."""
    objects = dict(re.findall(rb"(\d+) 0 obj\n(.*?)\nendobj\n", pdf, re.S))

    def referred(body, key):
        return objects[re.search(key + rb" (\d+) 0 R", body)[1]]

    def stream(body):
        head, data = body.split(b"stream\n", 1)
        is_packed = b"/FlateDecode" in head
        return (zlib.decompressobj().decompress(data) if is_packed else data).decode("latin-1")

    def leaves(node):
        kids = re.search(rb"/Kids \[(.*?)\]", node, re.S)
        if not kids:
            return [node]
        return [it for kid in re.findall(rb"(\d+) 0 R", kids[1]) for it in leaves(objects[kid])]

    def text_of(page):
        text = ""
        drawing = stream(referred(page, b"/Contents"))
        for font, glyphs in re.findall(r"/(F\d+) [\d.]+ Tf|<([0-9A-F]+)> Tj", drawing):
            if font:
                letters = _letters(stream(referred(referred(page, f"/{font}".encode()), b"/ToUnicode")))
                width = len(next(iter(letters)))
            else:
                text += "".join(letters[glyphs[i : i + width]] for i in range(0, len(glyphs), width))
        return squeezed(text)

    catalog = next(it for it in objects.values() if b"/Type /Catalog" in it)
    return [text_of(page) for page in leaves(referred(catalog, b"/Pages"))]


def squeezed(text):
    return "".join(unicodedata.normalize("NFKC", text).split())


def _letters(table):
    """What each of a font's glyphs stands for, by its number in hex."""
    letters = {}
    for line in table.split("endcodespacerange")[1].splitlines():
        match re.findall(r"<(\w+)>", line):
            case [glyph, text]:
                letters[glyph] = bytes.fromhex(text).decode("utf-16-be")
            case [first, last, code]:
                for i in range(int(last, 16) - int(first, 16) + 1):
                    letters[f"{int(first, 16) + i:0{len(first)}X}"] = chr(int(code, 16) + i)
    return letters
