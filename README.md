# Shower Block

This web page helps you plan the wash block of a five-pitch campsite that has one thin water pipe
and a modest power cable. You pick what goes in the shed, and the page runs a full site's morning
through a cutaway drawing, with the queue, the falling pressure and the first lukewarm shower. You
come away with an equipment list and running costs to discuss with your plumber. It needs no server.

## How to run it

The page is written in Stet. Run this in the project's top folder, and open http://127.0.0.1:8080.

    stet run --watch

Here is an example to follow. If you've used the page before, press "Start again" first.

1. The page opens with "6 of 20 campers get a good shower", and the first lukewarm one is at 7:59.
   The equipment costs £1,920, and running it costs £9.95 a day.
2. Under "What would help most?", press **Fit eco heads**. Now 10 of 20 get a good shower, at £1,950
   and £9.47 a day.
3. Press **Find the cheapest that works**. It picks 4 cubicles, eco heads and the LPG instant
   heater, and all 20 get a good shower.
4. Under "For the plumber", press **Download**. The file lists that shed, at £3,400.

For your own site, describe your supply and your campers under **The field**, and pick the parts
under **The shed**. Under **My year**, each row is a kind of morning that you get. You can also play
the morning, print the plumber's sheet, or copy a link to your design.

These commands check the project and build it.

    stet prove           # proves the claims
    stet test            # runs the tests, some of which need Chromium
    stet test --scripts  # also runs the scripts in test/, which need Python too
    stet release         # writes the site to site/dist

## What's proved

These rules are proved for every choice, and at every ten-second step from 7:00 to 10:00. The proofs
are about the model in site/src/rules, and not the page that shows it. A plain "heater" is always
the one that heats the water.

### The brief's three rules

The claims are in water.stet, campers.stet, morning.stet and plan.stet.

- **Water drawn equals water supplied plus the fall in storage,** to the millilitre, and still once
  it's rounded to litres. The pipe never supplies more than it could carry, and the cold tank is
  never overfull or less than empty.
- **Every camper is counted once, as served or still waiting.** Anyone who's served has had at least
  three minutes of running water, and never goes back to waiting.
- **A heater is ruled out if it would overload the cable, and only then.** The load is every hookup
  at its full rating, the lights, any pump and the heater.

### The cable

The claims are in plan.stet and faults.stet.

- **The same rule judges the cold tank's pump, then the heater, and then the room heater,** each
  beside those that stay. So a room heater never costs you your hot water, and only the hookups and
  the lights can ever overload the cable. A pump that's ruled out takes its tank with it. The room
  heater counts even in August, since one shed has to do for the whole year.
- **The faults that are found are just those that the shed has.** They are an overloaded cable and
  by how much, a part that you chose and that's ruled out, and a hot tap with no heater.

### The morning

The claims are in queues.stet, heat.stet, morning.stet and outcome.stet.

- **Both queues are first come, first served.** No two campers share a cubicle or a bowl, and nobody
  queues while one stands empty.
- **The taps get no more heat than the tank began with, plus what the fitted heater could give.** A
  shower is between the mains and 40 °C. It's under 40 °C only if the top of the tank is, or an
  instant heater is flat out, or there's no heater. A tank's heater runs flat out until the tank is
  back at 60 °C.
- **The first lukewarm shower is the first that ran under 37 °C,** and the camper who's named was in
  it. If none is given, there was none.
- **A shower that's counted as good was over by ten,** and was never under 37 °C or half a bar.
- **The longest wait is the longest of the campers' own.** It's marked as unfinished just when
  somebody is still in the shower queue at ten.

### The money

The claims are in shopping.stet and running_cost.stet.

- **The equipment's total is the price of just what's built.** The list names the fitted heater and
  no other. It has one room heater if one is fitted, and otherwise none.
- **A day pays once for its water, once for heating it and once for the tank's leak.** The water and
  its heat are the morning's, plus your share for the evening. Heat is bought in the fitted heater's
  fuel and at its efficiency, and not at all with no heater. Every line is at your rate, to the
  nearest penny, with a half going up.
- **A fitted room heater is paid for on each Easter and October day, and never in August.** The day
  pays for its full load of electricity from six until ten, whatever the evening's share. With none
  fitted, there's no line for it.

### Your year

The claims are in appraisal.stet and year.stet.

- **Each row has the verdict and the day's cost that the same morning has when it's drawn,** in the
  row's own season and with your shed, supply and rates.
- **The totals count every listed day exactly once,** at its cost in whole pence. The cost to own is
  the equipment once, plus your years of running. The good showers come to one for each camper each
  day, unless a row falls short, and then to fewer.
- **Adding, changing or removing a row leaves the rest of the year alone.** It's refused just when
  the year would no longer have one to six rows, or would have over 365 days.

### The suggestions and the two searches

The claims are in advice.stet, candidates.stet, search.stet and year_search.stet.

- **None of them offers a heater or a cold tank that's ruled out.** No suggestion gets a fitted room
  heater ruled out. A search only tries a shed with enough power for its room heater, unless the
  hookups and the lights alone leave too little, and then it searches as if you had none.
- **A suggestion changes one part,** and gives the verdict and the extra price that you'd get by
  taking it. That part is never the sink or the room heater, since doing without would always look
  good.
- **No shed beats the one that "Find the best for my year" finds,** among those that fit the cable
  and have your timers, sink and room heater. The best has the most good showers, then the least
  grumbling over all the days, then the lowest cost to own, and then the lowest price. It finds a
  shed if any heater fits.

The proofs take the equipment's watts, litres and prices as given. They don't rule out a panic, and
say nothing of a morning that has one. That a step never draws more than a tenth of the hot tank is
checked on every step, as it runs.

## What's only tested

These jobs are tested, mostly against answers that were worked out by hand, and the proofs take them
as they come. So the year's best shed, for example, is only as right as the good showers, the
grumbling and the day's cost that go into it.

- **The campers' timing is tested,** and so how many are served by ten. That covers when each one
  comes, waits and finishes each stage. It's also compared with a plain model of the queues, on
  generated sheds and fields.
- **The flow and the hot tank are tested.** That covers each outlet's water and pressure, the cold
  tank's refilling, just when the top of the hot tank cools, and that a room heater changes no
  shower.
- **The rest of the verdict is tested.** That covers counting every good shower, leaving out one
  with a long wait or a rushed timer, and the amount of grumbling.
- **The rest of the day's cost is tested.** That covers the pump, the lights, the labels, the sum,
  and marking it as understated.
- **The advice is tested.** The suggestions are the best ones, and "Find the cheapest that works"
  finds the cheapest and keeps your timers, sink and room heater.
- **The page is tested.** That covers typing, stopping a search, saving, Undo, links, Back and
  Forward, and all that's shown, printed or downloaded. Tests rule out each part in turn, and read
  the reason for each way that one can miss the cable by under an amp.
- **Touch and the screen are tested in Chromium.** A finger swipes from every control, and crookedly
  over both sliders. Scripts measure every drop-down list from 320 to 1440 pixels wide, and read the
  screen's pixels in light and dark high contrast.

A few things were only checked by hand. They are stopping a gliding page, the cable's bar in high
contrast, the dark colours, and the printout's layout apart from the chart's label.

## The other rules

### The morning and the shed

- A camper is served once they've showered and left the cubicle. Anyone else is still waiting,
  whether in a tent, the queue or a cubicle. Washing up doesn't count anyone again.
- Storage means the optional cold tank. The hot tank is always full, so it loses heat but not water.
- The room heater is 1 kW at £45 or 2 kW at £70, or you can have none. It changes nothing about the
  water or the campers. In the drawing, it stops glowing at 10:00.
- Until you play the morning or drag along the charts, the drawing shows the first lukewarm shower,
  or if there's none, the lowest pressure.

### Parts that are ruled out

- A heater, cold tank or room heater that's ruled out isn't bought, run or drawn, and is never
  swapped for another unasked. The page and the plumber's sheet both say why it's gone.
- Your choice is remembered, and the part comes back if the power does. Picking another, or "None",
  forgets it.
- When a reason gives two figures, what the part needs reads as more than what's left. They're in
  amps, or both in watts if they'd read the same in amps.
- While a cold tank is ruled out, the suggestions are for the shed without it. Taking one doesn't
  forget the tank, but a search does.

### The searches

- "Find the cheapest that works" chooses among the same sheds as the year's search.
- Any change to the design stops "Find the best for my year", and a message says so. Only a change
  to the shed or the field stops "Find the cheapest that works", with no message. So if both run at
  once, the first to change the shed stops the other.
- If sheds tie on all four of the year's measures, its search takes any one of them.

### Costs, the year and the plumber's sheet

- Besides its water and heat, a day pays for the lights and any pump.
- A row of your year is a season, the people on each pitch, a pace and a number of days. Rows may
  repeat. A row falls short if any camper misses a good shower.
- A day's cost is marked as understated if any shower is missed, lukewarm or weak. The year's
  running cost and the cost to own are both marked if any row's day is.
- While a room heater is fitted, the plumber's sheet asks whether an electrician will pass all of
  the heating. That's the room heater plus any fitted heater, even an LPG one.

### What you can enter

- A rate is from 0 to 9999 pence, with up to two decimal places. The evening's share is a whole
  number from 0 to 200. A row has a whole number of days, and at least 1. You keep the shed for 1 to
  20 whole years.
- Anything that's refused changes nothing, and a message says what's allowed. So "Add a row" and a
  row's remove button can always be pressed.

### Saving, Undo and links

- Your design is the shed, the field, your rates and your year. All of it is kept in the browser,
  carried by a link, and reset by "Start again".
- Every change can be undone until the page is reloaded, or another tab changes your own design.
  That ends Undo even in a tab that shows a link. So "Start again" and then a reload loses the
  design.
- A link opens beside your own design, in that tab alone, and only replaces yours if you choose to
  keep it.
- A reload keeps the design that's on show, with your changes, even after the browser's Back or
  Forward. Those show the design that was on that page if the browser still has it in memory, and
  otherwise the one that the tab last showed.
- A design that was saved or linked by an earlier version still opens. If it has no year it gets the
  starting one, and if it has no room heater it gets none. A saved design that can't be read opens
  as the default.

### Touch and the screen

- Scrolling never changes the design or the clock. A finger sets the pipe or the time by a tap or a
  sideways drag, and not by a swipe up or down, or by the touch that stops the page gliding.
- Every choice in a row of your year shows whole, at any width from 320 pixels up.
- In high contrast, the picked tiles and the line that marks the time take the theme's own colours.

## Its limits

This is a sketch to talk over, and not a survey. The prices are guesses, and the model hasn't been
compared with a real shed. "How it's worked out", at the foot of the page, gives what it assumes.

- The morning ends at ten, so a wait that's unfinished is given as "at least" so long.
- The evening isn't simulated, so a large share for it may bill more heat than a small heater could
  make.
- An LPG heater's own 80 or 120 W counts against the cable, but isn't in the cost.
- Only showers are judged, so a hot tap may run cool without a warning.
- The year's search runs every row through every shed. On a desktop that takes about 3 seconds for
  the starting year, and 10 for six rows of the fullest site.
- A zoomed drawing prints as it's zoomed.
- The keyboard doesn't reach the names in the drawing. Only hovering says who a figure is.
- Stet's pages are experimental, and this one has only been tried in Chromium. Touch and high
  contrast were Chromium's emulations of them, and no real phone was used.

## Where the code is

The code is in site/src, and the tests of x.stet are beside it in x.tests.

| Where | What it holds |
|-|-|
| rules/ | The model and its claims. Start at morning.stet, or at cable.stet for what's ruled out. |
| design.stet, tab_memory.stet | The design, with its saving, Undo and links. |
| playback.stet, tips.stet, searches.stet | The clock, the suggestions and the two searches. |
| words.stet, briefing.stet, announcements.stet | The wording of amounts, the plumber's sheet and the searches' messages. |
| app.stet, panels/ | The forms, the verdict, the charts, the year and the plumber's sheet. |
| scene/ | The drawing, in SVG. |
| ruled_out.tests, room_heater.tests, old_saves.tests | Tests that go across the whole page. |
| helpers.tests | The steps that the page's tests share. |

The scripts in test/ drive Chromium themselves, to see what Stet's page tests can't.

The page uses Stet's look, data tables, zoomable, undo, tabs, toasts and icons. It leaves out
widgets/range_slider, since each slider here has one thumb, and widgets/dialog, since "Start again"
can be undone and so needn't ask. It has too few commands to need widgets/shortcuts. The year's rows
are a data table with plain fields in it, and not its grid, whose cell cursor is made for a keyboard
and long lists.
