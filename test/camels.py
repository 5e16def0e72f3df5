#!/usr/bin/env python3
"""A jar that's pressed, dropped or tapped wherever a camel is drawn goes to that camel.

It finds each camel's outline from its shapes, and takes a jar to points all round it.
"""
import itertools
from concurrent.futures import ThreadPoolExecutor
from chromium import Tab, open_browser

HERD = ["Zahra", "Idris", "Noor"]

# At Singing Dunes, each of these leaves that camel's ration in Blue.
RECIPES = {"Zahra": "+C CA CB +C CB", "Idris": "+A AB +A AB +A AC BC", "Noor": "+A AB +A AB"}

# Along lines across the picture, this gives the first and last pixel at which each camel shows. A
# pixel counts if its neighbors are that camel's too, since a browser may round a press by one.
OUTLINES = """
    const shapes = [...document.querySelectorAll('.camel :is(path, ellipse, rect, circle)')]
        .filter(shape => shape.checkVisibility({opacityProperty: true}))
        .map(shape => {
            const {fill, stroke} = getComputedStyle(shape), toShape = shape.getScreenCTM().inverse()
            const has = point => fill != 'none' && shape.isPointInFill(point)
                || stroke != 'none' && shape.isPointInStroke(point)
            const name = shape.closest('.camel').querySelector('.name').textContent
            return {name, box: shape.getBoundingClientRect(), has: point => has(point.matrixTransform(toShape))}
        })
    const labels = [...document.querySelectorAll('.verb')].map(label => {
        const box = label.getBoundingClientRect()
        const has = ({x, y}) => box.left <= x && x <= box.right && box.top <= y && y <= box.bottom
        return {name: label.parentElement.ariaLabel.split(',')[0], box, has}
    })
    const scene = document.querySelector('#scene').getBoundingClientRect(), points = []
    for (let line = scene.top + 2; line < scene.bottom; line += scene.height / 32) {
        const y = Math.round(line), ends = {}
        const near = [...shapes, ...labels].filter(({box}) => box.top - 8 < y && y < box.bottom + 8)
        const nameAt = (x, y) => near.findLast(({box, has}) =>
            box.left - 8 < x && x < box.right + 8 && has(new DOMPoint(x, y)))?.name
        for (let x = Math.ceil(scene.left); x < scene.right; x++) {
            const name = nameAt(x, y)
            if (name && nameAt(x - 0.6, y) == name && nameAt(x + 0.6, y) == name) {
                ends[name] = [ends[name]?.[0] ?? x, x]
            }
        }
        for (const name in ends) points.push(...ends[name].map(x => [name, x, y]))
    }
    return points
"""


def mouse(tab, kind, x, y, is_down=False):
    button = "none" if kind == "mouseMoved" and not is_down else "left"
    tab.call("Input.dispatchMouseEvent", type=kind, x=x, y=y, button=button, buttons=int(is_down), clickCount=1)


def lit_camels(tab):
    return tab.run("""
        await new Promise(requestAnimationFrame)
        for (const fade of document.getAnimations()) fade.finish()
        return [...document.querySelectorAll('.spot[aria-label*=", who"]')]
            .filter(spot => getComputedStyle(spot).backgroundColor != 'rgba(0, 0, 0, 0)')
            .map(spot => spot.ariaLabel.split(',')[0])""")


# Each gesture returns the camels that were lit just before it ended, if it can light any.
def press(tab, x, y):
    tab.press("Amber jar")
    mouse(tab, "mouseMoved", x, y)
    lit = lit_camels(tab)
    mouse(tab, "mousePressed", x, y, is_down=True)
    mouse(tab, "mouseReleased", x, y)
    return lit


def drag(tab, x, y):
    box = tab.run("return document.querySelector('.movable').getBoundingClientRect().toJSON()")
    mouse(tab, "mousePressed", box["x"] + 30, box["y"] + 50, is_down=True)
    mouse(tab, "mouseMoved", x, y, is_down=True)
    lit = lit_camels(tab)
    mouse(tab, "mouseReleased", x, y)
    return lit


def tap(tab, x, y):
    tab.press("Amber jar")
    tab.call("Input.dispatchTouchEvent", type="touchStart", touchPoints=[{"x": x, "y": y}])
    tab.call("Input.dispatchTouchEvent", type="touchEnd", touchPoints=[])


def try_outlines(tab, gestures, watered):
    # Amber's 5 liters are nobody's ration, so the message names whoever is offered them.
    tab.make("+A")
    tab.press("Amber jar")
    points = [point for point in tab.run(OUTLINES) if point[0] in HERD]
    tab.press("Amber jar")
    assert all(sum(point[0] == name for point in points) >= 20 for name in HERD), points
    for (name, x, y), gesture in zip(points, itertools.cycle(gestures)):
        tab.press("Fill Amber")
        lit = gesture(tab, x, y)
        message = tab.run("await new Promise(requestAnimationFrame); return document.querySelector('.message').textContent")
        case = f"a {gesture.__name__} on {name} at ({x}, {y}), with {watered} watered, lit {lit}: {message}"
        assert message.startswith(f"{name} {'has had enough' if name in watered else 'spits'}."), case
        assert lit in (None, [] if name in watered else [name]), case


def try_screen(gestures, drinkers, **screen):
    with open_browser() as browser:
        tab = Tab(browser, **screen)
        tab.press("Singing Dunes")
        while tab.text(".slate"):
            tab.follow_hint()
        try_outlines(tab, gestures, [])
        for count, name in enumerate(drinkers, 1):
            tab.make(f"-A -B -C {RECIPES[name]}")
            tab.press("Blue jar")
            tab.press(name)
            try_outlines(tab, gestures, drinkers[:count])


def try_a_finger():
    """A finger lights a camel when it drags a jar there, but not when it slips during a tap."""
    with open_browser() as browser:
        tab = Tab(browser, has_touch=True)
        tab.make("+A AB +A AB -B AB +A AB")
        jar, camel = tab.run("""return ['Blue jar', 'Zahra'].map(label =>
            document.querySelector(`[aria-label^="${label}"]`).getBoundingClientRect().toJSON())""")
        for start, lit in [(camel, []), (jar, ["Zahra"])]:
            tab.press("Blue jar")
            for kind, box, inset in [("touchStart", start, 60), ("touchMove", camel, 64)]:
                point = {"x": box["x"] + inset, "y": box["y"] + 60}
                tab.call("Input.dispatchTouchEvent", type=kind, touchPoints=[point])
            tab.run("await new Promise(requestAnimationFrame)")
            assert tab.text(".target") == "Serve", start
            assert lit_camels(tab) == lit, start
            tab.call("Input.dispatchTouchEvent", type="touchCancel", touchPoints=[])


# Each camel is tried standing and sitting, beside one that stands. With an odd number of
# gestures, each of them gets both ends of a camel.
with ThreadPoolExecutor() as pool:
    screens = [
        pool.submit(try_screen, [press, drag, drag], ["Idris", "Zahra"], width=1280, height=800),
        pool.submit(try_screen, [tap], ["Noor", "Zahra"], width=360, height=740, has_touch=True),
        pool.submit(try_a_finger),
    ]
    for screen in screens:
        screen.result()
