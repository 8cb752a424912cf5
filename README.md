# Shower Block

A web page for planning the wash block of a five-pitch campsite that has one thin water pipe and a
modest power cable. You pick what goes in the shed, and it runs a full site's morning through a
cutaway drawing, with the queue, the falling pressure and the first lukewarm shower.

It's written in Stet, whose pages are experimental. It has only been tried in Chromium.

    stet run --watch    # serves it at http://127.0.0.1:8080
    stet test           # runs the tests, some of which need Chromium
    stet prove          # proves the claims
    stet release        # writes the site to site/dist

## Using it

1. Under **The field**, give your pipe, your cable, the hookups and who's staying.
2. Under **The shed**, pick cubicles, heads, timers, a heater, tanks and a sink.
3. **Play the morning**, or drag along the charts. Until you do, the drawing shows the first lukewarm
   shower, or if there's none, the lowest pressure.
4. Take one of the suggested changes, or have it find the cheapest shed that pleases everyone.
5. Print or download the equipment list and the daily running cost, or copy a link for your plumber.

The design is kept in the browser, and every change can be undone until the page is reloaded or
another tab changes it.

This is a sketch to talk over, and not a survey. The prices are guesses, and the model hasn't been
compared with a real shed. "How it's worked out", at the foot of the page, gives what it assumes.

## The rules that it keeps

These are proved, for every choice and at every ten-second step from 7:00 to 10:00.

- **Water drawn equals water supplied plus the fall in storage.** That's exact to the millilitre, and
  holds for the sum of what each camper has had. The supply is never more than the pipe could have
  carried, and the cold tank is never overfull or less than empty. The figures still add up once
  they're rounded to litres. (water.stet, morning.stet)
- **Every camper is counted once, as served or still waiting.** Each is on the site exactly once, the
  two counts add up to a full site, and nobody who has been served goes back to waiting.
  (campers.stet, morning.stet)
- **A heater that would overload the cable is ruled out, and no other is.** The load is every hookup
  at its full rating, the lights, any pump and the heater, going by the watts in equipment.stet. The
  morning, the drawing and the lists are all made from a `Plan`, which can't hold such a heater.
  (plan.stet)

The rest is only tested, mostly against answers that were worked out by hand.

- How much water each outlet gets, and its pressure and temperature.
- That the queue is first come, first served, that no two share a cubicle, and that everyone who's
  served has had a shower. These are tried on generated sheds and fields.
- The verdict, the prices, the running cost, the suggestions and the search.
- That the page shows the right figures, charts and drawing, and saving, Undo and links.

The printout and the dark colours were only checked by eye.

## Where the brief was silent

- A camper is served once they've showered and left the cubicle. Anyone else is still waiting,
  whether in a tent, the queue or a cubicle. Washing up doesn't count anyone again.
- Storage is the optional cold tank. The hot tank is always full, so it loses heat but not water.
- If a change leaves too little power for the chosen heater, the shed has none, and the page says
  why. The heater comes back if the power does. It's never swapped for another unasked.
- A day's cost is the simulated morning, plus a share for the evening that you can set, the tank's
  leaked heat and the lights.

## The code

It's all in site/src.

| Where | What |
|-|-|
| rules/ | The model and its claims, with no page in them. Start at morning.stet. |
| design.stet, playback.stet, tips.stet | The state: her choices, the clock and the suggestions. |
| scene/ | The drawing, in SVG. |
| panels/ | The forms, the charts and the plumber's sheet. |

The page uses Stet's look, data tables, zoomable, undo, tabs, toasts and icons. It leaves out
widgets/range_slider, since each slider here has one thumb, and widgets/dialog, since "Start again"
can be undone and so needn't ask. It has too few commands to need widgets/shortcuts.
