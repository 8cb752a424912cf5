#!/usr/bin/env -S python3 -B
"""No drop-down list cuts its choice short. Only measuring the words shows that."""
from chromium import open_tab

# Each list's choice, with "…" after it if there isn't room for it.
SHOWN = """() => [...document.querySelectorAll("#year select")].map(list => {
  const style = getComputedStyle(list)
  const pen = new OffscreenCanvas(1, 1).getContext("2d")
  pen.font = `${style.fontWeight} ${style.fontSize} ${style.fontFamily}`
  const room = list.clientWidth - parseFloat(style.paddingLeft) - parseFloat(style.paddingRight)
  const words = list.selectedOptions[0].text
  return pen.measureText(words).width <= room ? words : words + "…"
})"""

STARTING_YEAR = [
    "Easter", "3 a pitch", "Busy",
    "August", "4 a pitch", "Busy",
    "October", "2 a pitch", "Lazy",
]

with open_tab(has_touch=True) as tab:
    for width in [320, 360, 390, 820]:
        tab.resize(width, 800)
        shown = tab.run(SHOWN)
        assert shown == STARTING_YEAR, f"At a width of {width}, the year reads {shown}"
