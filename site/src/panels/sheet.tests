import test_tabs { BrowserTab, css, open_tab }
import ../helpers { enter, open_and_click, open_design, open_small_morning, reloaded_and_linked }
import ../rules/choices { Choices, Field, Shed }

with test_tabs

test "the equipment list follows the choices" {
  tab = open_and_click(["Cubicles: 3", "Timers: 5 min", "Heater: LPG instant", "Cold tank: 250 L"])
  expect tab.texts(css("#equipment td:nth-child(2)"))
    == ["3", "3", "3", "1", "1", "1", "1", "1", "1"]
  expect tab.texts(css("#equipment td:nth-child(3)"))
    == ["£1,140", "£90", "£285", "£1,250", "£120", "£160", "£290", "£190", "£140"]
  expect tab.texts(css("#equipment .total strong")) == ["£3,665"]
  expect tab.has_text(css("#questions"), "Gas Safe") and tab.has_text(css("#questions"), "250 kg")
}

test "the equipment list says what each kind of heater is, and what it takes" {
  (heater, detail) = each(
    ("2.8 kW heat pump", "Air source, heats the tank; takes 1,000 W"),
    ("LPG boiler", "12 kW, with flue and bottles; takes 120 W"),
    ("7.2 kW instant", "Heats the water as it passes; takes 7,200 W"),
  )
  expect open_and_click(["Heater: {heater}"]).texts(css("#equipment small")).has(detail)
}

test "the sheet speaks of no hookups, and of one" {
  tab = open_and_click(["The field", "Pitches with a hookup: 0"])
  expect tab.has_text(css("#site-summary"), "also feeds no hookups, and carries 13.7 A")
  tab.click("Pitches with a hookup: 1")
  expect tab.has_text(css("#site-summary"), "also feeds 1 hookup of 6 A, and carries 19.7 A")
}

test "the running cost follows each of her rates" {
  tab = open_small_morning()
  expect tab.texts(css("#running-cost td:nth-child(2)"))
    == ["270 L", "7.8 kWh", "1.5 kWh", "0.9 kWh"]
  expect tab.texts(css("#running-cost td:nth-child(3)")) == ["£0.57", "£2.12", "£0.41", "£0.24"]

  tab.type("Electricity, pence a kWh", "10")
  tab.type("Water, pence a m³", "100")
  tab.type("Evening, % of morning", "100")
  tab.press("enter")
  expect tab.texts(css("#running-cost td:nth-child(3)")) == ["£0.36", "£1.05", "£0.15", "£0.09"]
  expect tab.texts(css("#running-cost .total strong")) == ["£1.65"]

  // The same 10,465 Wh of heat takes 12,762 Wh of gas.
  tab.click("Heater: LPG instant")
  tab.type("LPG, pence a kWh", "20")
  tab.press("enter")
  expect tab.texts(css("#running-cost td:nth-child(3)")) == ["£0.36", "£2.55", "£0.09"]
}

test "a rate that makes no sense leaves the cost as it was" {
  tab = open_small_morning()
  tab.type("Electricity, pence a kWh", each("", "-5", "lots", "10000"))
  tab.press("enter")
  expect tab.texts(css("#running-cost .total strong")) == ["£3.34"]
}

test "a shed that runs cold isn't passed off as cheap" {
  tab = open_small_morning()
  expect tab.count(css(".caveat")) == 0
  tab.click("Heater: 7.2 kW instant")
  expect tab.texts(css(".caveat"))
    == ["This is understated, since some of the water never gets properly hot."]
}

test "a shed that leaves campers unwashed isn't passed off as cheap" {
  tab = open_design(Choices {
    shed: Shed { cubicles: 1, heater: :gas_instant },
    field: Field { party: 6 },
  })

  expect tab.texts(css(".caveat"))
    == ["This is understated, since it leaves out the showers that hadn't been had by ten."]
}

// These heads would use 720 litres a day, and a 4 litre pipe gives them a third of what they want.
test "a shed whose showers only dribble isn't passed off as cheap" {
  tab = open_design(Choices {
    shed: Shed { head: :drench, hot_tank: :huge },
    field: Field { pipe_flow: 4, party: 1 },
  })

  expect tab.texts(css(".verdict .badge")) == ["weak × 5"]
  expect tab.texts(css(".caveat"))
    == ["This is understated, since the weak showers use less water."]
}

// The sheet on the page, which is also what's printed, and then the download.
fn both_sheets(tab: BrowserTab) -> List<Text> {
  tab.click("Download")
  file = tab.downloads().last() else panic("nothing was downloaded")
  tab.texts(css(".sheet")) + [file.text()]
}

test "the sheet owns up to an overloaded cable, all that's ruled out, and the cold showers" {
  tab = open_and_click(["Cold tank: 250 L", "The field", "Each hookup: 16 A"])
  expect tab.texts(css(".sheet .total strong")) == ["£1,150", "£3.26"]
  for sheet in both_sheets(tab) {
    expect sheet.contains("The 63 A cable is overloaded by 17.7 A")
    expect sheet.contains("The 3 kW immersion that I chose is ruled out")
    expect sheet.contains("The 250 L cold tank that I chose is ruled out")
    expect sheet.contains("the hot tap runs cold")
    expect sheet.contains("Tried with 20 campers") and not sheet.contains("Sized for")
    expect sheet.contains("None of the 20 campers gets a good shower")
  }
}

test "the sheet names a cold tank that's ruled out, and not the heater that stays" {
  tab = open_design(Choices {
    shed: Shed { heater: :gas_instant, cold_tank: :medium },
    field: Field { cable: :amps_32 },
  })

  for sheet in both_sheets(tab) {
    expect sheet.contains("The 250 L cold tank that I chose is ruled out")
    expect sheet.contains("carries 31.0 A") and sheet.contains("9 of 20 campers get a good shower")
    for words in ["LPG instant that I chose", "is overloaded", "runs cold", "roof bear"] {
      expect not sheet.contains(words)
    }
  }
}

test "where the pump and the heater only fit apart, the sheet names the heater" {
  tab = open_and_click(["Heater: 7.2 kW instant", "Cold tank: 250 L"])
  expect tab.texts(css("#equipment .total strong")) == ["£1,600"]
  for sheet in both_sheets(tab) {
    expect sheet.contains("The 7.2 kW instant that I chose is ruled out")
    expect sheet.contains("the hot tap runs cold")
    expect sheet.contains("Booster pump") and sheet.contains("Washing-up sink")
    expect not sheet.contains("overload") and not sheet.contains("cold tank that I chose")
  }
}

test "whatever she chooses, both sheets tell of all that's wrong, and of nothing else" (
  shed: Shed,
  field: Field,
) {
  set_time_limit(120s)
  tab = open_design(Choices { shed, field })
  list = tab.texts(css("#equipment")).join(" ")
  has_heater = list.contains(shed.heater.label)
  has_lost_tank = shed.cold_tank != :no_tank and not list.contains("Cold tank")
  has_lost_room_heater = shed.room_heater != :unheated and not list.contains("Room heater")

  // The lights take 0.65 A.
  amps_over = field.hookups * field.hookup.amps - field.cable.amps
  for sheet in both_sheets(tab) {
    expect sheet.contains("overloaded") == (amps_over >= 0)
    expect sheet.contains("overloaded by {amps_over}.7 A") == (amps_over >= 0)
    expect sheet.contains("The {shed.heater.label} that I chose is ruled out") == not has_heater
    expect sheet.contains("{shed.cold_tank.litres} L cold tank that I chose") == has_lost_tank
    expect sheet.contains("{shed.room_heater.label} room heater that I chose")
      == has_lost_room_heater
    expect sheet.contains("hot tap") == (list.contains("Hot tap") and not has_heater)
    expect sheet.contains("Tried with {field.party * 5} campers")
    expect sheet.contains(tab.texts(css(".verdict h2"))[0])
  }
}

const electricity_box = "Electricity, pence a kWh"
const lpg_box = "LPG, pence a kWh"
const water_box = "Water, pence a m³"
const evening_box = "Evening, % of morning"

// Each line's cost, and then the day's.
fn costs(tab: BrowserTab) -> List<Text> {
  tab.texts(css("#running-cost td:nth-child(3), #running-cost .total strong"))
}

test "she can enter the rates on her bill, and a reload and a link keep them" {
  tab = open_tab("/")
  enter(tab, electricity_box, "24.5")
  expect costs(tab) == ["£3.02", "£5.70", "£0.37", "£0.22", "£9.31"]
  expect tab.value(electricity_box) == "24.5"

  enter(tab, electricity_box, "24.86")
  enter(tab, water_box, "210.75")
  for opened in reloaded_and_linked(tab) {
    expect costs(opened) == ["£3.03", "£5.79", "£0.37", "£0.22", "£9.41"]
    expect opened.value(electricity_box) == "24.86" and opened.value(water_box) == "210.75"
  }
}

const allowed_rates = "Give 0 to 9999 pence, with up to two decimal places."
const allowed_shares = "Give a whole number from 0 to 200."

test "an entry that's refused is told what's allowed" {
  (box, typed, allowed) = each(
    (electricity_box, "24.567", allowed_rates),
    (electricity_box, "-1", allowed_rates),
    (electricity_box, "9999.01", allowed_rates),
    (electricity_box, "lots", allowed_rates),
    (evening_box, "12.5", allowed_shares),
  )
  tab = open_tab("/")
  enter(tab, box, typed)
  expect tab.screen().contains(allowed) and costs(tab).last() == "£9.95"
}

type Hundredths = Int where 0 <= it <= 999_900

fn spelled(rate: Hundredths) -> Text {
  if rate % 100 == 0 { return "{rate / 100}" }
  "{rate / 100}.{if rate % 10 == 0 { "{rate / 10 % 10}" } else { (rate % 100).zero_pad(2) }}"
}

// The small morning takes 270 litres and 7,849 Wh of heat, which is 9,572 Wh of gas.
test "any rates with two decimal places are shown, kept and charged just as she typed them" (
  electricity: Hundredths,
  lpg: Hundredths,
  water: Hundredths,
) {
  set_time_limit(120s)
  tab = open_design(Choices {
    shed: Shed { cubicles: 1, head: :eco, heater: :gas_instant, sink: :no_sink },
    field: Field { party: 1 },
  })

  rates = [(water_box, water, 270), (lpg_box, lpg, 9572), (electricity_box, electricity, 900)]
  for (box, rate, _) in rates { enter(tab, box, "{rate / 100}.{(rate % 100).zero_pad(2)}") }
  for (box, rate, _) in rates { expect tab.value(box) == spelled(rate) }

  tab.reload()
  lines = rates.map(((_, rate, used)) => (used * rate + 50_000) / 100_000)
  expect costs(tab) == (lines + [lines.sum()]).map(pence => pounds_and_pence(pence))
}

test "in every box, anything else changes nothing, and she's told what's allowed" {
  set_time_limit(120s)
  box = each(electricity_box, lpg_box, water_box, evening_box)
  too_much = if box == evening_box {
    ["201", "12.5", "50.0"]
  } else {
    ["10000", "9999.01", "0.001"]
  }

  for typed in too_much[..] + ["", " ", ".", "-1", "lots", "5p", "1e2", "1.2.3", "24,5", "24.500"] {
    tab = open_design(Choices { field: Field { party: 1 } })
    (before, shown) = (tab.stored(:local, "shower-block"), tab.value(box))
    enter(tab, box, typed)
    expect tab.screen().contains(if box == evening_box { allowed_shares } else { allowed_rates })
    expect tab.stored(:local, "shower-block") == before and tab.value(box) == shown
    tab.close()
  }
}

test "the faults and the count of good showers are on the printout" {
  tab = open_design(Choices { field: Field { hookup: :amps_16 } })
  tab.set_printing(true)
  expect tab.is_visible(css("#faults")) and tab.is_visible(css("#morning-summary"))
  expect not tab.is_visible("Download")
}

// The last line is the lights' 900 Wh.
test "the fullest site can be charged at the highest rates" {
  tab = open_design(Choices {
    shed: Shed { cubicles: 4, head: :drench, heater: :gas_boiler, cold_tank: :large },
    field: Field { party: 6, pipe_flow: 30 },
  })

  for box in [electricity_box, lpg_box, water_box] { enter(tab, box, "9999") }
  enter(tab, evening_box, "200")
  expect costs(tab).size == 6 and costs(tab)[4] == "£89.99"
}

test "the sheet has her year on the page, in the download and in print" {
  tab = open_tab("/")
  expect both_sheets(tab)[1].contains("""
    MY YEAR
    - Easter, 3 a pitch, Busy, 20 days: 4 of 15 good showers, first lukewarm 7:57, longest wait 6 min, day's cost £9.71 (understated)
    - August, 4 a pitch, Busy, 60 days: 6 of 20 good showers, first lukewarm 7:59, longest wait 21 min, day's cost £9.95 (understated)
    - October, 2 a pitch, Lazy, 20 days: 6 of 10 good showers, first lukewarm 8:18, longest wait 0 min, day's cost £9.02 (understated)
    Good showers in the year: 560 of 1,700
    The year's running cost: £971.60
    Cost to own for 5 years: £6,778.00
    Both costs are understated, since
    """)

  tab.set_printing(each(false, true))
  expect tab.texts(css("#sheet-year td")) == [
    "Easter, 3 a pitch, Busy", "20", "4 of 15", "7:57", "6 min", "£9.71 (understated)",
    "August, 4 a pitch, Busy", "60", "6 of 20", "7:59", "21 min", "£9.95 (understated)",
    "October, 2 a pitch, Lazy", "20", "6 of 10", "8:18", "0 min", "£9.02 (understated)",
  ]
  expect tab.texts(css("#sheet-year dt")).last() == "Cost to own for 5 years"
  expect tab.texts(css("#sheet-year dd")) == ["560 of 1,700", "£971.60", "£6,778.00"]
  expect tab.has_text(css("#sheet-year"), "Both costs are understated")
}

// The long waits let campers down, but they all get their hot water in the end.
test "a year whose showers are all hot and strong isn't marked as understated" {
  shed = Shed { head: :eco, heater: :gas_boiler, hot_tank: :huge, sink: :no_sink }
  for sheet in both_sheets(open_design(Choices { shed })) {
    expect sheet.contains("of 1,700") and not sheet.contains("1,700 of 1,700")
    expect not sheet.contains("(understated)") and not sheet.contains("Both costs are understated")
  }
}
