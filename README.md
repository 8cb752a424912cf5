# Shower Block

A web page for planning the wash block of a five-pitch campsite that has one thin water pipe and a
modest power cable. You pick what goes in the shed, and it runs a full site's morning through a
cutaway drawing, with the queue, the falling pressure and the first lukewarm shower.

It's written in Stet, whose pages are experimental. It has only been tried in Chromium.

    stet run --watch    # serves it at http://127.0.0.1:8080
    stet test           # runs the tests, some of which need Chromium
    stet prove          # proves the claims
    stet release        # writes the site to site/dist

## Using it

1. Under **The field**, give your pipe, your cable, the hookups and who's staying.
2. Under **The shed**, pick cubicles, heads, timers, a heater, tanks, a sink and a room heater.
3. **Play the morning**, or drag along the charts. Until you do, the drawing shows the first lukewarm
   shower, or if there's none, the lowest pressure.
4. Take one of the suggested changes, or have it find the cheapest shed that pleases everyone.
5. Under **My year**, list the kinds of morning that you get, and have it find the best shed for them.
6. Print or download the equipment list and the running costs, or copy a link for your plumber.

The design is kept in the browser, and every change can be undone until the page is reloaded or
another tab changes it. A link opens beside your own design, in that tab alone, and only replaces
yours if you choose to keep it. Designs that were saved or linked by an earlier version still open.

## Your year

- A year has one to six rows, which may repeat. Each is a season, the people on each pitch, a pace and
  a whole number of days: at least 1 a row, and at most 365 in all. You keep the shed for 1 to 20 whole
  years. Anything else changes nothing, and a message says what's allowed.
- Each row's figures are what the page gives for that morning alone. A row falls short if any camper
  misses a good shower.
- The totals count every listed day once, at its cost in whole pence. The cost to own is the equipment
  plus the years of running. Both costs are marked as understated if any row's day is.
- "Find the best for my year" chooses among the same sheds as "Find the cheapest that works". It takes
  the most good showers, then the least grumbling over all the days, then the lowest cost to own, and
  then the lowest price. Any change to the design stops it.
- The year is saved, linked, undone and reset with the rest of the design. A design from before there
  were years opens with the starting one.

## The room heater

- There's none, or one of 1 kW at £45 or of 2 kW at £70, however many cubicles there are. It changes
  nothing about the water or the campers. Elsewhere on this page, a plain "heater" is the water's.
- It runs flat out from six until ten at Easter and in October, and is off in August. A day when it
  runs pays for those four hours at your electricity rate, whatever the evening's share. Each row of
  your year goes by its own season. In the drawing, it stops glowing at 10:00.
- **It counts against the cable, and is ruled out if it would overload it,** as the brief asks of any
  heater. That's so in August too, since one shed has to do for the whole year.
- It's judged last, beside the pump and the heater that stay, so it never costs you your hot water. One
  that's ruled out isn't bought, run or drawn. The page and the plumber's sheet say why, and it comes
  back if the power does.
- The suggestions and both searches never change your choice of it. No suggestion would get a fitted one
  ruled out, and the searches only try sheds that leave it enough power. If the hookups and the lights
  alone leave too little, they search as if you had none, and it stays remembered.
- It's saved, linked, undone and reset with the rest of the design. An older design opens with none.

## Its limits

This is a sketch to talk over, and not a survey. The prices are guesses, and the model hasn't been
compared with a real shed. "How it's worked out", at the foot of the page, gives what it assumes.

- The morning ends at ten. A wait that's still going on then is given as "at least" so long.
- The evening is a share of the morning, and isn't simulated. So a large share may bill more heat than
  a small heater could make.
- An LPG heater's own 80 or 120 W counts against the cable, but isn't in the cost.
- The year's search runs every row through every shed. On a desktop that takes about 3 seconds for the
  starting year, and 10 for six rows of the fullest site.
- Undo doesn't outlast a reload, so "Start again" and then a reload loses the design.
- The keyboard doesn't reach the names in the drawing. Only hovering says who a figure is.

## The rules that it keeps

These are proved, for every choice and at every ten-second step from 7:00 to 10:00. The first three
are the brief's.

- **Water drawn equals water supplied plus the fall in storage.** That's exact to the millilitre, and
  holds for the sum of what each camper has had. The supply is never more than the pipe could have
  carried, and the cold tank is never overfull or less than empty. The figures still add up once
  they're rounded to litres. (water.stet, morning.stet)
- **Every camper is counted once, as served or still waiting.** Each is on the site exactly once, the
  two counts add up to a full site, and nobody who has been served goes back to waiting. Anyone who's
  served has had a shower of at least three minutes, and a shower gives some water at every step.
  (campers.stet, morning.stet)
- **A heater that would overload the cable is ruled out, and no other is.** The load is every hookup
  at its full rating, the lights, any pump and the heater. A `Plan` can't hold such a heater, and
  doesn't keep the one that was asked for. (plan.stet)
  - The equipment list names the fitted heater and no other, and its total is the price of just
    what's built. (shopping.stet)
  - The running cost pays once for the heat that was delivered and once for the tank's leak, in the
    fitted heater's fuel and at its efficiency. With no heater it pays for neither. The water is paid
    for once, and every line is what it uses at exactly your rate, to the nearest penny with a half
    going up. Reading the rate that you type is only tested. (running_cost.stet)
  - No suggestion, and no shed that the search finds, has a heater that's ruled out. A suggestion
    changes one part, and carries the verdict and the extra price of the shed that it leads to.
    (advice.stet, search.stet)
- **A pump that would overload the cable is ruled out with its cold tank, and no other is.** It's
  judged with the hookups and the lights, and the heater is then judged beside whatever stays. So the
  cable is only ever overloaded by the hookups and the lights alone. (plan.stet)
  - No suggestion is for a cold tank that's ruled out, and no shed that the search finds has one.
    (advice.stet, search.stet)
- **A room heater that would overload the cable is ruled out, and no other is.** It's judged beside the
  hookups, the lights and whichever pump and heater stay, and never rules those out. (plan.stet)
  - No suggestion changes your choice of it, or loses one that's fitted. Nor does any shed on the list
    that the searches choose from, and that list is never empty if some heater fits. (advice.stet,
    search.stet)
- **A fitted room heater is bought once, and run once on each Easter and October day, and never in
  August.** Its line is four hours at its full load, as electricity. Each row of the year has the one
  that you bought, and goes by its own season. With none, neither list has a line for it. That it leaves
  the water and the campers alone is only tested, and so is that None gives the figures that it did
  before there were room heaters. (shopping.stet, running_cost.stet, appraisal.stet)
- **The faults that are found for the plumber's sheet are just those that the shed has.** They're a
  cable that's overloaded, and by how much, a heater, a cold tank or a room heater that you chose and
  that's ruled out, and a hot tap with no heater. Putting them in words, on the page and in the
  download, is only tested. (faults.stet)
- **The taps get no more heat than the tank began with, plus what the fitted heater could give.** A
  shower is always between the mains and 40 °C, and as warm as its share of that heat makes it. It
  gets less than the heat for 40 °C only if the top of the tank is cooler than that, or an instant
  heater is flat out, or there's no heater. A tank's heater runs flat out until the tank is back at
  60 °C. (heat.stet, morning.stet)
- **The first lukewarm shower is the first that ran under 37 °C,** and the camper who's named was in
  it. If none is given, there was none. (morning.stet, outcome.stet)
- **A shower that's counted as good** was over by ten, and never under 37 °C or half a bar. Timing the
  wait for it is only tested. (outcome.stet, morning.stet)
- **The longest wait is the longest of the campers' own,** and is marked as unfinished just when
  somebody is in the shower queue at ten. That it then reads "at least", as each such camper's own
  does, is only tested. (outcome.stet)
- **Both queues are first come, first served.** No two share a cubicle or a bowl, and nobody queues
  while one stands empty. (queues.stet, morning.stet)
- **Each row of your year has the verdict and the day's cost of that morning alone,** with your shed,
  supply and rates. A morning that's tried out, for a row, a suggestion or a search, ends exactly as
  the one that's drawn does. (appraisal.stet, outcome.stet, morning.stet)
- **The year's totals count every listed day exactly once.** The cost to own is the equipment once,
  plus that many years of running. The good showers are never more than one for each camper each day,
  and are fewer just when some row falls short. Marking the costs as understated is only tested.
  (appraisal.stet)
- **The year's best shed fits the cable, and no shed does better** by the order under "Your year".
  That's among all the sheds that fit and have your timers, sink and room heater, and one is found
  unless there are none. Nothing in it is ruled out, but for a room heater that no shed could carry. The
  weights of the complaints are taken as given. Stopping the search, and putting its answer in words,
  are only tested. (year_search.stet, search.stet)
- **Adding, changing or removing a row leaves the rest of the year alone,** and is refused just when it
  would break the limits on rows or days. Reading what you type is only tested. (year.stet)

The proofs stop at the edge of rules/. They take the watts, litres and prices in equipment.stet and
choices.stet as given. They don't rule out a panic, and say nothing of a morning that has one. That
one step never draws more than a layer of the hot tank is checked at run time, though a layer of every
tank is proved to hold what all the outlets are rated to draw.

The rest is only tested, mostly against answers that were worked out by hand.

- When each camper comes and how long each stage takes, and so how many are served by ten. Their
  stages and waits are also compared with a plain model of the queues, on generated sheds and fields.
- How much water each outlet gets, its pressure, and how fast the cold tank refills.
- How the cold climbs through the hot tank, and so just when its top cools.
- The rest of the verdict, the power that the pump and the lights use in a day, the day's total cost,
  and the warning that it's understated when showers are missed, lukewarm or weak.
- That the suggestions are the best ones, and that "Find the cheapest that works" finds the cheapest.
- That the page shows the right figures, charts and drawing, and saving, Undo and links. The page
  does know which parts were asked for, so as to say why they're gone. Tests rule out each heater in
  turn, a cold tank and a room heater, and read back the verdict, the drawing and the lists.

The dark colours were only checked by eye, and so was the printout's layout, but for the chart's label.

## Where the brief was silent

- A camper is served once they've showered and left the cubicle. Anyone else is still waiting,
  whether in a tent, the queue or a cubicle. Washing up doesn't count anyone again.
- Storage is the optional cold tank. The hot tank is always full, so it loses heat but not water.
- If a change leaves too little power for the chosen heater, the shed has none, and the page says
  why. The heater comes back if the power does. It's never swapped for another unasked.
- A cold tank that's ruled out is remembered in the same way. The suggestions are then for the shed
  without it, and taking one doesn't forget it. Picking "None" does, and so does the search.
- The suggestions and the search never change the sink, since doing without would always look good.
- A day's cost is the simulated morning, plus a share for the evening that you can set, the tank's
  leaked heat and the lights.
- A rate is from 0 to 9999 pence with up to two decimal places, and the evening's share is a whole
  number from 0 to 200. Anything else is put back as it was, with a message that says what's allowed.
- "Add a row" and a row's remove button can always be pressed, and say why if they're refused.
- If sheds tie on all four of the year's measures, the search takes any one of them.
- If both searches run at once, the first to change the shed stops the other.

## The code

It's all in site/src.

| Where | What |
|-|-|
| rules/ | The model and its claims, with no page in them. Start at morning.stet. |
| design.stet, playback.stet, tips.stet | The state: her choices, the clock, the suggestions and the searches. |
| scene/ | The drawing, in SVG. |
| panels/ | The forms, the charts, her year and the plumber's sheet. |

The page uses Stet's look, data tables, zoomable, undo, tabs, toasts and icons. It leaves out
widgets/range_slider, since each slider here has one thumb, and widgets/dialog, since "Start again"
can be undone and so needn't ask. It has too few commands to need widgets/shortcuts. The year's
rows are a data table with plain fields in it, and not its grid, whose cell cursor is made for a keyboard
and long lists.
