#!/usr/bin/env -S python3 -B
"""No drop-down list cuts a choice short, at any width. Only measuring the words shows that."""
from chromium import open_tab

OPEN_SECTIONS = """() => document.querySelectorAll("details").forEach(it => it.open = true)"""

# For each list that's on show, its choice, and those of its options that it has no room for.
LISTS = """() => [...document.querySelectorAll("select")].filter(it => it.checkVisibility()).map(list => {
  const room_for = option => {
    const alone = list.cloneNode()
    alone.append(option.cloneNode(true))
    alone.style.cssText = "position: fixed; width: max-content; min-width: 0; max-width: none"
    list.after(alone)
    const { width } = alone.getBoundingClientRect()
    alone.remove()
    return width
  }

  const too_long = [...list.options].filter(it => room_for(it) > list.getBoundingClientRect().width)
  return [list.selectedOptions[0].text, too_long.map(it => it.text)]
})"""

# Whether the page scrolls sideways, or one of the year's controls sticks out of its panel.
SPILLS = """() => {
  const edge = document.querySelector("#year").getBoundingClientRect().right
  const controls = [...document.querySelectorAll("#year :is(select, input, button)")]
  return document.documentElement.scrollWidth > document.documentElement.clientWidth
    || controls.some(it => it.getBoundingClientRect().right > edge)
}"""

STARTING_YEAR = [
    "Easter", "3 a pitch", "Busy",
    "August", "4 a pitch", "Busy",
    "October", "2 a pitch", "Lazy",
]

for has_touch, colours in [(True, "none"), (False, "none"), (True, "active")]:
    with open_tab(has_touch, {"forced-colors": colours}) as tab:
        tab.run(OPEN_SECTIONS)
        for width in [*range(320, 420, 10), *range(420, 1460, 20)]:
            tab.resize(width, 800)
            where = f"At a width of {width}, with {'touch' if has_touch else 'a mouse'} and forced colours {colours}"
            lists = tab.run(LISTS)
            assert [choice for choice, _ in lists[:9]] == STARTING_YEAR, f"{where}, it shows {lists}"
            cut_short = sorted({words for _, too_long in lists for words in too_long})
            assert not cut_short, f"{where}, there's no room for {cut_short}"
            assert not tab.run(SPILLS), f"{where}, something spills sideways"
