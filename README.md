# Shower Block

A web page for planning the wash block of a five-pitch campsite that has one thin water pipe and a
modest power cable. You pick what goes in the shed, and it runs a full site's morning through a
cutaway drawing, with the queue, the falling pressure and the first lukewarm shower.

It's written in Stet, whose pages are experimental. It has only been tried in Chromium.

    stet run --watch    # serves it at http://127.0.0.1:8080
    stet test           # runs the tests, some of which need Chromium
    stet test --scripts # also runs those in test/, which need Python too
    stet prove          # proves the claims
    stet release        # writes the site to site/dist

## Using it

1. Under **The field**, give your pipe, your cable, the hookups and who's staying.
2. Under **The shed**, pick cubicles, heads, timers, a heater, tanks, a sink and a room heater.
3. **Play the morning**, or drag along the charts. Until you do, the drawing shows the first lukewarm
   shower, or if there's none, the lowest pressure.
4. Take one of the suggested changes, or have it find the cheapest shed that pleases everyone.
5. Under **My year**, list the kinds of morning that you get, and have it find the best shed for them.
6. Print or download the equipment list and the running costs, or copy a link for your plumber.

Scrolling never changes the design or the clock. A finger sets the pipe or the time by a tap or a
sideways drag, and not by a swipe up or down, or by the touch that stops the page gliding.

In high contrast, the picked tiles and the line that marks the time take the theme's own colours.

The design is kept in the browser, and every change can be undone until the page is reloaded or
another tab changes your own. A link opens beside your own design, in that tab alone, and only replaces
yours if you choose to keep it. Designs that were saved or linked by an earlier version still open.

A reload keeps the design that's on show, with your changes, even after the browser's Back or Forward.
Those show the design that was on that page if the browser still has it in memory, and otherwise the
one that the tab last showed.

## Your year

- A year has one to six rows, which may repeat. Each is a season, the people on each pitch, a pace and
  a whole number of days: at least 1 a row, and at most 365 in all. You keep the shed for 1 to 20 whole
  years. Anything else changes nothing, and a message says what's allowed.
- Each row's figures are what the page gives for that morning alone. A row falls short if any camper
  misses a good shower.
- The totals count every listed day once, at its cost in whole pence. The cost to own is the equipment
  plus the years of running. Both costs are marked as understated if any row's day is.
- "Find the best for my year" chooses among the same sheds as "Find the cheapest that works". It takes
  the most good showers, then the least grumbling over all the days, then the lowest cost to own, and
  then the lowest price. Any change to the design stops it.
- Every choice in a row shows whole, at any width from 320 pixels up.
- The year is saved, linked, undone and reset with the rest of the design. A design from before there
  were years opens with the starting one.

## The room heater

- There's none, or one of 1 kW at £45 or of 2 kW at £70, however many cubicles there are. It changes
  nothing about the water or the campers. Elsewhere on this page, a plain "heater" is the water's.
- It runs flat out from six until ten at Easter and in October, and is off in August. A day when it
  runs pays for those four hours at your electricity rate, whatever the evening's share. Each row of
  your year goes by its own season. In the drawing, it stops glowing at 10:00.
- **It counts against the cable, and is ruled out if it would overload it,** as the brief asks of any
  heater. That's so in August too, since one shed has to do for the whole year.
- It's judged last, beside the pump and the heater that stay, so it never costs you your hot water. One
  that's ruled out isn't bought, run or drawn. The page and the plumber's sheet say why, and it comes
  back if the power does.
- When the page gives two figures for why it or any other part is ruled out, what it needs reads as more
  than what's left. They're in amps, or both in watts if they'd read the same in amps.
- While one is fitted, the plumber's sheet asks whether an electrician will pass all of the heating. That's
  the room heater plus any fitted water heater, LPG included.
- The suggestions and both searches never change your choice of it. No suggestion would get a fitted one
  ruled out, and the searches only try sheds that leave it enough power. If the hookups and the lights
  alone leave too little, they search as if you had none, and it stays remembered.
- It's saved, linked, undone and reset with the rest of the design. An older design opens with none.

## Its limits

This is a sketch to talk over, and not a survey. The prices are guesses, and the model hasn't been
compared with a real shed. "How it's worked out", at the foot of the page, gives what it assumes.

- The morning ends at ten. A wait that's still going on then is given as "at least" so long.
- The evening is a share of the morning, and isn't simulated. So a large share may bill more heat than
  a small heater could make.
- An LPG heater's own 80 or 120 W counts against the cable, but isn't in the cost.
- The year's search runs every row through every shed. On a desktop that takes about 3 seconds for the
  starting year, and 10 for six rows of the fullest site.
- Undo doesn't outlast a reload, so "Start again" and then a reload loses the design.
- Changing your own design in one tab ends Undo in the others, even in one that shows a link.
- A zoomed drawing prints as it's zoomed.
- A saved design that can't be read opens as the default.
- Only showers are judged, so a hot tap may run cool without a warning.
- The keyboard doesn't reach the names in the drawing. Only hovering says who a figure is.

## The rules that it keeps

These are proved, for every choice and at every ten-second step from 7:00 to 10:00. The first three
are the brief's. The proofs are about the model in rules/, and not the page that shows it.
[What's only tested](#whats-only-tested) follows them.

- **Water drawn equals water supplied plus the fall in storage,** to the millilitre, and still once
  it's rounded to litres. The pipe never supplies more than it could carry, and the cold tank is never
  overfull or less than empty. (water.stet, morning.stet)
- **Every camper is counted once, as served or still waiting.** Anyone who's served has had at least
  three minutes of running water, and never goes back to waiting. (campers.stet, morning.stet)
- **A heater is ruled out if it would overload the cable, and only then.** The load is every hookup
  at its full rating, the lights, any pump and the heater. (plan.stet)

### The cable

- **The same goes for a pump, with its cold tank, and for a room heater.** The pump is judged first,
  then the heater, and then the room heater, each beside those that stay. So only the hookups and the
  lights can ever overload the cable. (plan.stet)
- **The faults for the plumber's sheet are just those that the shed has:** an overloaded cable, and by
  how much, a part that you chose and that's ruled out, and a hot tap with no heater. (faults.stet)

### The morning

- **Both queues are first come, first served.** No two campers share a cubicle or a bowl, and nobody
  queues while one stands empty. (queues.stet, morning.stet)
- **The taps get no more heat than the tank began with, plus what the fitted heater could give.** A
  shower is between the mains and 40 °C. It's under 40 °C only if the top of the tank is, or an instant
  heater is flat out, or there's no heater. A tank's heater runs flat out until the tank is back at
  60 °C. (heat.stet, morning.stet)
- **The first lukewarm shower is the first that ran under 37 °C,** and the camper who's named was in
  it. If none is given, there was none. (morning.stet, outcome.stet)
- **A shower that's counted as good** was over by ten, and never under 37 °C or half a bar.
  (outcome.stet, morning.stet)
- **The longest wait is the longest of the campers' own.** It's marked as unfinished just when somebody
  is still in the shower queue at ten. (outcome.stet)

### The money

- **The equipment's total is the price of just what's built.** The list names the fitted heater and no
  other. (shopping.stet)
- **A day pays once for its water, once for heating it and once for the tank's leak.** The water and its
  heat are the morning's, plus your share for the evening. Heat is bought in the fitted heater's fuel
  and at its efficiency, and not at all with no heater. Every line is at your rate, to the nearest
  penny, with a half going up. (running_cost.stet)
- **A fitted room heater is bought once, and run once on each Easter and October day, and never in
  August.** That's four hours of electricity at its full load, and each row of your year goes by its
  own season. With none, neither list has a line for it. (shopping.stet, running_cost.stet,
  appraisal.stet)

### Your year

- **Each row has the verdict and the day's cost that the same morning has when it's drawn,** with your
  shed, supply and rates. (appraisal.stet, outcome.stet, morning.stet)
- **The totals count every listed day exactly once.** The cost to own is the equipment once, plus your
  years of running. The good showers come to one for each camper each day, unless a row falls short,
  and then to fewer. (appraisal.stet)
- **Adding, changing or removing a row leaves the rest of the year alone.** It's refused just when it
  would break the limits on rows or days. (year.stet)

### The suggestions and the searches

- **None of them offers a heater or a cold tank that's ruled out.** (advice.stet, search.stet,
  year_search.stet)
- **A suggestion changes one part,** and gives the verdict and the extra price that you'd get by taking
  it. It never changes your choice of room heater, or gets a fitted one ruled out. (advice.stet)
- **No shed beats the one that "Find the best for my year" finds,** by the order under "Your year" above.
  That's among the sheds that fit the cable with your timers, sink and room heater, and it finds one if
  any heater fits. The room heater stays ruled out only if no shed could carry it. (year_search.stet,
  search.stet)

## What's only tested

These are tested, mostly against answers that were worked out by hand. The rules above take them as
they come. So the year's totals and its best shed, for example, are only as right as the good showers,
the grumbling and the day's cost that go into them.

- **The timing:** when each camper comes, how long they wait and how long each stage takes, and so how
  many are served by ten. This is also compared with a plain model of the queues, on generated sheds
  and fields.
- **The flow and the hot tank:** how much water each outlet gets, its pressure, how fast the cold tank
  refills, and just when the top of the hot tank cools.
- **The rest of the verdict:** that every good shower is counted as one, that one with a long wait or
  a rushed timer isn't, and how much grumbling there is.
- **The rest of the day's cost:** the lines for the pump and the lights, adding up the lines, and
  marking a cost as understated.
- **The room heater:** that it leaves the water and the campers alone, and that None gives the figures
  that it did before there were room heaters.
- **"Find the cheapest that works":** that it finds the cheapest, and keeps your timers, sink and room
  heater. That the suggestions are the best ones is only tested too.
- **The page:** reading what you type, stopping a search, saving, Undo, links, Back and Forward, and
  every figure, sentence, chart and drawing that's shown, printed or downloaded. Tests rule out each
  heater in turn, a cold tank and a room heater, and read back the verdict, the drawing and the lists.
- **The two figures in a reason:** they're read back for each way that a pump, a heater or a room heater
  can miss the cable by under an amp.
- **Scrolling:** a finger swipes from every control, and crookedly over both sliders. This is Chromium's
  emulation of a touch screen, and not a real phone. Stopping a gliding page was only tried by hand.
- **The width of the choices:** a script measures the words in every drop-down list, with touch, with a
  mouse and in high contrast, at widths from 320 to 1440.
- **High contrast:** a script reads the screen's pixels in Chromium's light and dark forced colours. Just
  the picked controls stand out, and so does the time's line. The cable's bar was only checked by eye.

The proofs also take the equipment's watts, litres and prices as given. They don't rule out a panic,
and say nothing of a morning that has one. That a step never draws more than a tenth of the hot tank is
checked on every step, as it runs.

The dark colours were only checked by eye, and so was the printout's layout, but for the chart's label.

## Where the brief was silent

- A camper is served once they've showered and left the cubicle. Anyone else is still waiting,
  whether in a tent, the queue or a cubicle. Washing up doesn't count anyone again.
- Storage is the optional cold tank. The hot tank is always full, so it loses heat but not water.
- If a change leaves too little power for the chosen heater, the shed has none, and the page says
  why. The heater comes back if the power does. It's never swapped for another unasked.
- A cold tank that's ruled out is remembered in the same way. The suggestions are then for the shed
  without it, and taking one doesn't forget it. Picking "None" does, and so does the search.
- The suggestions and the search never change the sink, since doing without would always look good.
- A day's cost is the simulated morning, plus a share for the evening that you can set, the tank's
  leaked heat and the lights.
- A rate is from 0 to 9999 pence with up to two decimal places, and the evening's share is a whole
  number from 0 to 200. Anything else is put back as it was, with a message that says what's allowed.
- "Add a row" and a row's remove button can always be pressed, and say why if they're refused.
- If sheds tie on all four of the year's measures, the search takes any one of them.
- If both searches run at once, the first to change the shed stops the other.

## The code

It's in site/src. The scripts in test/ drive Chromium themselves, to see what Stet's page tests can't.

| Where | What |
|-|-|
| rules/ | The model and its claims, with no page in them. Start at morning.stet. |
| design.stet, playback.stet, tips.stet | The state: her choices, the clock, the suggestions and the searches. |
| scene/ | The drawing, in SVG. |
| panels/ | The forms, the charts, her year and the plumber's sheet. |

The page uses Stet's look, data tables, zoomable, undo, tabs, toasts and icons. It leaves out
widgets/range_slider, since each slider here has one thumb, and widgets/dialog, since "Start again"
can be undone and so needn't ask. It has too few commands to need widgets/shortcuts. The year's
rows are a data table with plain fields in it, and not its grid, whose cell cursor is made for a keyboard
and long lists.
