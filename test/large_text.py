#!/usr/bin/env python3
"""With fonts up to 24 pixels, on screens from 360 wide, the words fit and nothing scrolls sideways."""
from chromium import Tab, open_browser

FOUR_CLUES = "+C CD DB CD DA AD +A AD DC AD BD +B BA BD"

MEASURE = """
    const all = selector => [...document.querySelectorAll(selector)]
    const boxOf = element => element.getBoundingClientRect()
    const wordsOf = node => {
        const range = document.createRange()
        range.selectNodeContents(node)
        return range.getBoundingClientRect()
    }
    const isWithin = (inner, outer) => inner.left >= outer.left - 0.5 && inner.right <= outer.right + 0.5
        && inner.top >= outer.top - 0.5 && inner.bottom <= outer.bottom + 0.5
"""


def try_the_well_of_stars(browser):
    tab = Tab(browser, 360, 740)
    tab.press("Well of Stars")
    tab.make(FOUR_CLUES)
    widths = MEASURE + "return all('.size').map(size => wordsOf(size).width)"
    usual = tab.run(widths)
    tab.set_screen(360, 740, font=24)
    assert len(usual) == 36 and all(large > small for large, small in zip(tab.run(widths), usual))
    assert "2B + 7 − 2D liters" in tab.text(".tags")
    spilled = tab.run(MEASURE + """
        return all('.size, .tag p, .tag button')
            .filter(part => !isWithin(wordsOf(part), boxOf(part.closest('.size, .tag'))))
            .map(part => part.textContent)""")
    assert spilled == [], spilled
    assert tab.run("return document.documentElement.scrollWidth") <= 360


with open_browser() as browser:
    try_the_well_of_stars(browser)
