#!/usr/bin/env python3
"""With forced colors, each size can be read, and shows where it stands."""
import json
from chromium import Tab, open_browser


def ink(tab, size, digits):
    """The pixels that differ from the ledger's paper, in a picture of a size's button.

    Its digits are replaced meanwhile, in one weight, so that only its marks set it apart.
    """
    button = f"document.querySelector('[aria-label^=\"Blue {size}\"]')"
    was, box = tab.run(f"""
        const button = {button}, was = button.firstChild.data
        button.firstChild.data = {json.dumps(digits)}
        button.style.fontWeight = 400
        for (const fade of document.getAnimations()) fade.cancel()
        return [was, button.getBoundingClientRect().toJSON()]""")
    clip = {"x": round(box["x"] + box["width"] / 2) - 12, "y": round(box["y"]) - 3, "width": 24, "height": 39}
    picture = tab.call("Page.captureScreenshot", clip={**clip, "scale": 1})["data"]
    lights = tab.run(f"""
        {button}.firstChild.data = {json.dumps(was)}
        const bytes = Uint8Array.from(atob('{picture}'), letter => letter.charCodeAt(0))
        const pen = new OffscreenCanvas(24, 39).getContext('2d')
        pen.drawImage(await createImageBitmap(new Blob([bytes])), 0, 0)
        return [...pen.getImageData(0, 0, 24, 39).data].filter((_, at) => at % 4 == 1)""")
    return {(at % 24, at // 24) for at, light in enumerate(lights) if abs(light - lights[0]) > 100}


def marks(tab, size):
    """The ink in the middle of a button that has no digits."""
    return {(x, y) for x, y in ink(tab, size, "\u00a0" * 3) if 8 <= y < 31}


def rows(pixels):
    return len({y for _, y in pixels})


def is_stroke(pixels):
    return rows(pixels) >= 12 and len({x for x, _ in pixels}) >= 12 and len(pixels) < 100


def play_at_moon_pool(tab):
    """This leaves 9 struck, 4 penciled out, and 7 open."""
    tab.press("Moon Pool")
    tab.make("+A AB +A AB +A AB")
    tab.run("""
        const list = document.querySelector('select')
        list.value = '9'
        list.dispatchEvent(new Event('change', {bubbles: true}))""")
    tab.press("Strike out")
    tab.press("Blue 4")


def try_the_marks(tab):
    play_at_moon_pool(tab)
    assert is_stroke(marks(tab, 9)), "9 has no stroke"
    assert 1 <= rows(marks(tab, 4)) <= 3, "4 has no pencil line"
    assert not marks(tab, 7), "7 has a mark"
    tab.press("Town Gate")
    tab.make("+A AB +A AB -B AB +A AB")
    assert all(is_stroke(marks(tab, size)) for size in [4, 6, 7, 8])
    assert len(marks(tab, 5)) > 500, "5 isn't on a solid ground"


for scheme in ["light", "dark"]:
    with open_browser() as browser:
        try_the_marks(Tab(browser, media={"forced-colors": "active", "prefers-color-scheme": scheme}))
