import ./choices { Field, Pace, Party, Season, Shed, Tariff }
import ./clock { last_tick }
import ./morning { record }
import ./year { Year }

// That's 20 × 4 + 60 × 6 + 20 × 6 good showers, and five years of running on top of £1,920.
test "the starting shed over the starting year" {
  found = appraise(Choices {})
  expect found.days.map(day => (day.verdict.happy, day.campers(), day.pence))
    == [(4, 15, 971), (6, 20, 995), (6, 10, 902)]
  expect (found.good_showers, found.showers_wanted) == (560, 1700)
  expect (found.pence_a_year, found.price, found.pence_to_own) == (97_160, 1920, 677_800)
}

// That August has 12 cold showers, which count 3 each, 8 weak ones and 9 long waits.
test "rows that repeat are each counted, and so is each day's grumbling" {
  august = Row { season: :summer, party: 4, pace: :busy, days: 2 }
  found = appraise(Choices { year: Year { rows: [august, august, Row { ..august, days: 3 }] } })
  expect (found.good_showers, found.showers_wanted) == (7 * 6, 7 * 20)
  expect (found.grumbling, found.pence_a_year) == (7 * 53, 7 * 995)
}

test "the morning on show has no part in the year" (season: Season, party: Party, pace: Pace) {
  set_time_limit(120s)
  expect appraise(Choices { field: Field { season, party, pace } }) == appraise(Choices {})
}

// This goes through the year a day at a time, with each morning recorded as the page records it.
test "a year is the sum of its mornings, each as the page gives it" (design: Choices) {
  set_time_limit(120s)
  found = appraise(design)
  var good = 0, wanted = 0, pence = 0
  for at, row in design.year.rows {
    field = Field { ..design.field, season: row.season, party: row.party, pace: row.pace }
    end = record(Plan(design.shed, field))[last_tick]
    (verdict, cost) = (outcome(end), total_pence(daily_charges(end, design.tariff)))
    expect found.days[at] == Day { row, verdict, pence: cost }
    expect found.days[at].falls_short() == not verdict.is_perfect()
    for _ in 0..row.days {
      good += verdict.happy
      wanted += end.campers.size
      pence += cost
    }
  }

  var owned = total_price(Plan(design.shed, design.field)) * 100
  for _ in 0..design.year.years_kept { owned += pence }
  expect (found.good_showers, found.showers_wanted) == (good, wanted)
  expect (found.pence_a_year, found.pence_to_own) == (pence, owned)
}

// Four hours at 27p is £1.08 for each kilowatt.
test "each row pays for the room heater by its own season, and always as electricity" {
  cases: List<(Shed, List<Int>)> = [
    (Shed { room_heater: :one_kw }, [1079, 995, 1010]),
    (Shed { room_heater: :two_kw }, [1187, 995, 1118]),
    (Shed { room_heater: :two_kw, heater: :gas_instant }, [1173, 1056, 941]),
  ]
  (shed, pence) = each(cases)
  found = appraise(Choices { shed, field: Field { season: each(Season.all) } })
  expect found.days.map(day => day.pence) == pence
}

test "a room heater changes nothing about the water or the campers" (shed: Shed, field: Field) {
  set_time_limit(120s)
  warm = run_to_ten(Plan(shed, field))
  bitter = run_to_ten(Plan(Shed { ..shed, room_heater: :unheated }, field))
  expect warm.campers == bitter.campers
    and warm.water == bitter.water
    and warm.hot_water == bitter.hot_water
}

// That's 8 kWh at £99.99, on every day of twenty years.
test "the fullest year can run the room heater every day, at the highest rates" {
  easter = Row { season: :easter, party: 6, pace: :rush, days: 60 }
  bitter = Choices {
    shed: Shed { cubicles: 4 },
    tariff: Tariff { electricity: 9999, lpg: 9999, water: 9999, evening: 200 },
    year: Year {
      rows: [easter, easter, easter, easter, easter, Row { ..easter, season: :autumn, days: 65 }],
      years_kept: 20,
    },
  }

  warm = Choices { ..bitter, shed: Shed { cubicles: 4, room_heater: :two_kw } }
  expect appraise(warm).pence_to_own - appraise(bitter).pence_to_own == 7000 + 20 * 365 * 79_992
}
