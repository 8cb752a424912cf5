#!/usr/bin/env -S python3 -B
"""With forced colours on, her picks and the time still show. This goes by the screen's pixels."""
from chromium import open_tab

# For each match, its words and the contrast between its commonest colour and the page's.
CONTRASTS = """async (png, selector) => {
  const picture = await createImageBitmap(new Blob([Uint8Array.from(atob(png), it => it.charCodeAt())]))
  const pen = new OffscreenCanvas(picture.width, picture.height).getContext("2d")
  pen.drawImage(picture, 0, 0)

  const linear = level => level <= 10 ? level / 3294.6 : ((level / 255 + 0.055) / 1.055) ** 2.4
  const luminance = ({ x, y, width, height }) => {
    const { data } = pen.getImageData(...[x, y, width, height].map(Math.round))
    const pixels = Array.from({ length: data.length / 4 }, (_, at) =>
      0.2126 * linear(data[4 * at]) + 0.7152 * linear(data[4 * at + 1]) + 0.0722 * linear(data[4 * at + 2]))
    return [...Map.groupBy(pixels, it => it).values()].sort((a, b) => b.length - a.length)[0][0] + 0.05
  }

  const page = luminance({ x: 0, y: 0, width: 4, height: 4 })
  return [...document.querySelectorAll(selector)].map(element => {
    const own = luminance(element.getBoundingClientRect())
    return [element.innerText.split("\\n")[0], Math.max(own / page, page / own)]
  })
}"""


def standing_out(tab, selector):
    """The words of each match that has the 3 to 1 contrast that WCAG asks of a control."""
    tab.run("() => {}")
    png = tab.call("Page.captureScreenshot")["data"]
    return [words for words, contrast in tab.run(CONTRASTS, png, selector) if contrast >= 3]


def expect(tab, selector, wanted):
    found = standing_out(tab, selector)
    assert found == wanted, f"Of {selector}, {found} stand out, and not {wanted}"


def click(tab, selector):
    tab.run("selector => document.querySelector(selector).click()", selector)


def expect_just_the_picks(tab):
    """Of all the controls, those stand out that a screen reader would call picked."""
    picked = ":is(:has(:checked), [aria-selected=true], [aria-pressed=true], [aria-current=true])"
    controls = ":is(.tile, button):not(:disabled, :disabled *, details *, .picture *)"
    words = "selector => [...document.querySelectorAll(selector)].map(it => it.innerText.split('\\n')[0])"
    expect(tab, controls, tab.run(words, controls + picked))


def expect_the_time_anywhere(tab):
    slide = """minutes => {
      const slider = document.querySelector("[aria-label='Time of day']")
      slider.value = minutes
      slider.dispatchEvent(new Event("input", { bubbles: true }))
    }"""
    for minutes in [0, 90, 150]:
        tab.run(slide, minutes)
        expect(tab, ".playhead", [""])


for theme in ["light", "dark"]:
    with open_tab(media={"forced-colors": "active", "prefers-color-scheme": theme}) as tab:
        tab.resize(1280, 2400)
        expect(tab, ".tile", ["2", "Standard", "None", "3 kW immersion", "210 L", "None", "Hot tap", "None"])
        expect(tab, ".playhead", [""])
        expect_the_time_anywhere(tab)

        # The focus is on a tile that isn't picked, and the room heater that she picks is ruled out.
        for choice in ["Room heater: 2 kW", "Heater: 6 kW immersion", "Timers: 5 min"]:
            click(tab, f"[aria-label='{choice}']")
        tab.run("""() => document.querySelector("[name=cubicles]").focus({ focusVisible: true })""")
        assert tab.run("""() => document.querySelector(".tile:has(:focus-visible)").innerText""") == "1"
        expect(tab, ".tile:is(:has(:focus-visible), .ruled-out)", [])
        expect_just_the_picks(tab)

        click(tab, "[role=tab]:last-of-type")
        expect(tab, ".tile", ["63 A", "5", "6 A", "4", "Busy", "August"])
        expect_just_the_picks(tab)
