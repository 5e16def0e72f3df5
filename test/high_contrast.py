#!/usr/bin/env python3
"""With forced colors, each size can be read, and shows where it stands."""
import itertools, json
from chromium import Tab, open_browser


def ink(tab, size, digits):
    """The pixels that differ from the ledger's paper, in a picture of a size's button.

    Its digits are replaced meanwhile, in one weight, so that only its marks set it apart.
    """
    button = f"document.querySelector('[aria-label^=\"Blue {size}\"]')"
    was, box = tab.run(f"""
        const button = {button}, was = button.firstChild.data
        button.firstChild.data = {json.dumps(digits)}
        button.style.fontWeight = 400
        for (const fade of document.getAnimations()) fade.cancel()
        return [was, button.getBoundingClientRect().toJSON()]""")
    clip = {"x": round(box["x"] + box["width"] / 2) - 12, "y": round(box["y"]) - 3, "width": 24, "height": 39}
    picture = tab.call("Page.captureScreenshot", clip={**clip, "scale": 1})["data"]
    lights = tab.run(f"""
        {button}.firstChild.data = {json.dumps(was)}
        const bytes = Uint8Array.from(atob('{picture}'), letter => letter.charCodeAt(0))
        const pen = new OffscreenCanvas(24, 39).getContext('2d')
        pen.drawImage(await createImageBitmap(new Blob([bytes])), 0, 0)
        return [...pen.getImageData(0, 0, 24, 39).data].filter((_, at) => at % 4 == 1)""")
    return {(at % 24, at // 24) for at, light in enumerate(lights) if abs(light - lights[0]) > 100}


def marks(tab, size):
    """The ink in the middle of a button that has no digits."""
    return {(x, y) for x, y in ink(tab, size, "\u00a0" * 3) if 8 <= y < 31}


def rows(pixels):
    return len({y for _, y in pixels})


def is_stroke(pixels):
    return rows(pixels) >= 12 and len({x for x, _ in pixels}) >= 12 and len(pixels) < 100


def play_at_moon_pool(tab):
    """This leaves 9 struck, 4 penciled out, and 7 open."""
    tab.press("Moon Pool")
    tab.make("+A AB +A AB +A AB")
    tab.run("""
        const list = document.querySelector('select')
        list.value = '9'
        list.dispatchEvent(new Event('change', {bubbles: true}))""")
    tab.press("Strike out")
    tab.press("Blue 4")


def try_the_marks(tab):
    play_at_moon_pool(tab)
    assert is_stroke(marks(tab, 9)), "9 has no stroke"
    assert 1 <= rows(marks(tab, 4)) <= 3, "4 has no pencil line"
    assert not marks(tab, 7), "7 has a mark"
    tab.press("Town Gate")
    tab.make("+A AB +A AB -B AB +A AB")
    assert all(is_stroke(marks(tab, size)) for size in [4, 6, 7, 8])
    assert len(marks(tab, 5)) > 500, "5 isn't on a solid ground"


def try_every_standing(tab, well):
    """Any two sizes that stand differently look different, and each has digits that can be seen."""
    looks = {}

    def look_at(standing, size):
        looks[standing] = ink(tab, size, "10")
        assert len(looks[standing] ^ ink(tab, size, "")) >= 30, f"at {well}, a size that's {standing} can't be read"

    def look_and_choose(standing, size, presses=1):
        look_at(standing, size)
        for _ in range(presses):
            tab.press(f"Blue {size}")
        look_at(f"{standing} and chosen", size)

    if well == "Moon Pool":
        play_at_moon_pool(tab)
        look_at("penciled", 4)
        look_and_choose("open", 7, presses=2)
    else:
        tab.press(well)
        look_and_choose("open", 7)
    while tab.text(".slate"):
        tab.follow_hint()
    look_and_choose("struck", 6)
    look_and_choose("chalked", tab.text(".chalked"))
    for one, other in itertools.combinations(looks, 2):
        assert len(looks[one] ^ looks[other]) >= 15, f"at {well}, {one} looks like {other}"


for scheme in ["light", "dark"]:
    media = {"forced-colors": "active", "prefers-color-scheme": scheme}

    # The page has its own colors for day and for night, and either could show through.
    for well in ["Town Gate", "Moon Pool"]:
        with open_browser() as browser:
            try_every_standing(Tab(browser, media=media), well)
    with open_browser() as browser:
        try_the_marks(Tab(browser, media=media))
