import test_tabs { open_tab }
import ../helpers { enter, open_small_morning }

with test_tabs

test "the download has the whole sheet" {
  tab = open_small_morning()
  tab.click("Download")
  [file] = tab.downloads() else panic("there should be one download")
  expect file.name == "shower-block.txt"
  expect file.text() == """
    SHOWER BLOCK
    Tried with 5 campers on 5 pitches, with the mains at 15 °C. The pipe gives 14 litres a minute. The 63 A cable also feeds 5 hookups of 6 A, and carries 43.7 A with everything on.
    All 5 campers get a good shower. None is lukewarm, and the longest wait is 10 min.

    EQUIPMENT (guide prices, without fitting)
    1 × Shower cubicle (Tray, panels, door and waste): £380
    1 × Eco shower head (6 litres a minute): £45
    1 × 3 kW immersion (Element in the tank; takes 3,000 W): £60
    1 × Hot tank (210 litres, kept at 60 °C): £590
    1 × Mixing valve (Thermostatic, set to 40 °C): £120
    1 × Lights and fan (Splash-proof): £140
    Total: £1,335

    DAILY RUNNING COST
    Water, 270 L: £0.57
    Heating the water, 7.8 kWh: £2.12
    Keeping the tank hot, 1.5 kWh: £0.41
    Lights and fan, 0.9 kWh: £0.24
    Total: £3.34

    MY YEAR
    - Easter, 3 a pitch, Busy, 20 days: 4 of 15 good showers, first lukewarm 8:46, longest wait 57 min, day's cost £9.40 (understated)
    - August, 4 a pitch, Busy, 60 days: 4 of 20 good showers, first lukewarm 9:21, longest wait at least 94 min, day's cost £9.40 (understated)
    - October, 2 a pitch, Lazy, 20 days: 10 of 10 good showers, first lukewarm never, longest wait 4 min, day's cost £6.70
    Good showers in the year: 520 of 1,700
    The year's running cost: £886.00
    Cost to own for 5 years: £5,765.00
    Both costs are understated, since showers that are missed, lukewarm or weak use less.

    TO ASK
    - Does the pipe really give 14 litres a minute, and stand at 3 bar, while the farm is using water too?
    - Will an electrician pass a 13.0 A heater over this length of cable?
    - Does the hot tank need G3 sign-off, and how do we keep it clear of legionella?
    - Where does the waste water go, and how do I drain it all down for winter?

    """
}

test "the download speaks of one day, and of one year" {
  tab = open_tab("/")
  enter(tab, "Days, row 1", "1")
  enter(tab, "Years I'll keep the shed", "1")
  tab.click("Download")
  for words in [
    "- Easter, 3 a pitch, Busy, 1 day: ",
    "Good showers in the year: 484 of 1,415\n",
    "The year's running cost: £787.11\n",
    "Cost to own for 1 year: £2,707.11\n",
  ] {
    expect tab.downloads()[0].text().contains(words)
  }
}
