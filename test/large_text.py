#!/usr/bin/env python3
"""With fonts up to 24 pixels, on screens from 360 wide, the words fit and nothing scrolls sideways."""
import random
from concurrent.futures import ThreadPoolExecutor
from chromium import Tab, open_browser

FOUR_CLUES = "+C CD DB CD DA AD +A AD DC AD BD +B BA BD"

MEASURE = """
    const all = selector => [...document.querySelectorAll(selector)]
    const boxOf = element => element.getBoundingClientRect()
    const wordsOf = node => {
        const range = document.createRange()
        range.selectNodeContents(node)
        return range.getBoundingClientRect()
    }
    const isWithin = (inner, outer) => inner.left >= outer.left - 0.5 && inner.right <= outer.right + 0.5
        && inner.top >= outer.top - 0.5 && inner.bottom <= outer.bottom + 0.5
"""


# This goes by kinds of element, so it also covers parts of the page that are added later.
FAULTS = MEASURE + """
    await new Promise(requestAnimationFrame)
    for (const animation of document.getAnimations()) animation.cancel()
    const faults = [], name = element => element.ariaLabel ?? (element.className || element.tagName)
    const layer = document.querySelector('dialog[open]') ?? document.querySelector('.page')
    const shown = selector => [...layer.querySelectorAll(selector)]
        .filter(element => element.checkVisibility({opacityProperty: true}) && !element.closest('svg, .sr-only'))

    for (const element of [document.documentElement, layer, ...shown('*')]) {
        const scrolls = element == document.documentElement || /auto|scroll/.test(getComputedStyle(element).overflowX)
        if (scrolls && element.scrollWidth > element.clientWidth) faults.push(`${name(element)} scrolls sideways`)
    }

    // Words stay in their own button, paragraph or cell, and those stay in their card.
    const cards = '.tag, .scene, section, aside, dialog, .page'
    for (const element of shown(':not(option)')) {
        for (const node of element.childNodes) {
            if (node.nodeType != Node.TEXT_NODE || !node.data.trim()) continue
            const words = wordsOf(node), holder = element.closest('.verb, button, p, li > span, header')
            const box = boxOf(holder ?? element.closest(cards))
            if (words.left < box.left - 0.5 || words.right > box.right + 0.5) faults.push(`"${node.data}" spills`)
        }
    }

    const controls = shown('button, select')
    for (const element of [...controls, ...shown('.verb, .tag p')]) {
        const box = boxOf(element), card = boxOf(element.closest(cards))
        if (box.left < card.left - 0.5 || box.right > card.right + 0.5) faults.push(`${name(element)} leaves its card`)
    }

    for (const group of [controls, shown('.verb')]) {
        const boxes = group.map(boxOf)
        boxes.forEach((a, later) => boxes.slice(0, later).forEach((b, earlier) => {
            const width = Math.min(a.right, b.right) - Math.max(a.left, b.left)
            const height = Math.min(a.bottom, b.bottom) - Math.max(a.top, b.top)
            if (width > 0.5 && height > 0.5) faults.push(`${name(group[earlier])} overlaps ${name(group[later])}`)
        }))
    }
    return faults
"""


def try_the_well_of_stars(browser):
    tab = Tab(browser, 360, 740)
    tab.press("Well of Stars")
    tab.make(FOUR_CLUES)
    widths = MEASURE + "return all('.size').map(size => wordsOf(size).width)"
    usual = tab.run(widths)
    tab.set_screen(360, 740, font=24)
    assert len(usual) == 36 and all(large > small for large, small in zip(tab.run(widths), usual))
    assert "2B + 7 − 2D liters" in tab.text(".tags")
    spilled = tab.run(MEASURE + """
        return all('.size, .tag p, .tag button')
            .filter(part => !isWithin(wordsOf(part), boxOf(part.closest('.size, .tag'))))
            .map(part => part.textContent)""")
    assert spilled == [], spilled
    assert tab.run("return document.documentElement.scrollWidth") <= 360


def try_screens(tab, rng, scene):
    """Tries the narrowest screen, and others that are drawn, most of them phones."""
    drawn = [(rng.randint(360, widest), rng.randint(16, 24)) for widest in [400, 440, 480, 560, 1000, 1600]]
    for width, font in [(360, 24), (360, rng.randint(16, 23)), *drawn]:
        tab.set_screen(width, 740, font)
        faults = tab.run(FAULTS)
        assert faults == [], f"{scene}, {width} wide, with a font of {font}: {faults}"


def try_every_well(has_touch):
    rng = random.Random(has_touch)
    with open_browser() as browser:
        tab = Tab(browser, has_touch=has_touch)
        for well in tab.run("return [...document.querySelectorAll('.place')].map(place => place.textContent)"):
            tab.press(well)
            for _ in range(6):
                tab.follow_hint()
            last_size = tab.run("return [...document.querySelectorAll('.size')].at(-1).ariaLabel.split(',')[0]")
            for _ in range(2):
                tab.press(last_size)
            try_screens(tab, rng, f"{well}, with a size chosen")
            while tab.text(".slate"):
                tab.follow_hint()
            tab.make("+A")
            tab.press("Amber jar")
            try_screens(tab, rng, f"{well}, with a jar in hand")
            tab.press("Amber jar")
            while not tab.text(".farewell"):
                tab.follow_hint()
            try_screens(tab, rng, f"{well}, once it's won")

        tab.press("Start over")
        tab.make(FOUR_CLUES)
        tab.run("""
            for (const list of document.querySelectorAll('select:not(#suppose-3)')) {
                list.value = '11'
                list.dispatchEvent(new Event('change', {bubbles: true}))
            }""")
        assert tab.text(".beside")
        try_screens(tab, rng, "a full slate")
        for opener, closer in [("How to play", "Close"), ("Start over", "Cancel")]:
            tab.press(opener)
            try_screens(tab, rng, opener)
            tab.press(closer)


with open_browser() as browser:
    try_the_well_of_stars(browser)
with ThreadPoolExecutor() as pool:
    list(pool.map(try_every_well, [False, True]))
