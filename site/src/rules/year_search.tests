import ./choices { Field, Tariff }
import ./equipment { Heater, HotTank }
import ./year { Row, Year }

fn run(design: Choices) -> YearFinding {
  var search = YearSearch(design)
  while not search.is_over() { search.try_next() }
  search.best else panic("nothing was found")
}

test "the best shed depends on the years, the rates and the cable" {
  set_time_limit(120s)
  cases: List<(Choices, Heater, HotTank, Int)> = [
    (Choices {}, :heat_pump, :huge, 839_900),
    (Choices { year: Year { years_kept: 1 } }, :immersion_3, :huge, 484_780),
    (Choices { year: Year { years_kept: 3 } }, :gas_boiler, :medium, 680_360),
    (Choices { tariff: Tariff { electricity: 32.5 } }, :gas_boiler, :medium, 847_100),
    (Choices { field: Field { cable: :amps_32 } }, :gas_boiler, :medium, 844_600),
  ]
  (design, heater, hot_tank, pence_to_own) = each(cases)
  found = run(design)
  expect found.shed == Shed { cubicles: 4, head: :eco, heater, hot_tank }
  expect found.appraisal.good_showers == 1700 and found.appraisal.pence_to_own == pence_to_own
}

test "the search is over at once when every heater is ruled out" {
  search = YearSearch(Choices { field: Field { hookup: :amps_16 } })
  expect search.is_over() and search.best is none
}

// With nothing to pay for running, it's the shed that the morning's search finds.
test "her timers and sink are kept, and her morning on show is ignored" {
  set_time_limit(120s)
  found = run(Choices {
    shed: Shed { cubicles: 4, timer: :five, cold_tank: :large, sink: :no_sink },
    field: Field { party: 6, pace: :rush },
    tariff: Tariff { electricity: 0, lpg: 0, water: 0 },
    year: Year { rows: [Row { season: :summer, party: 1, pace: :lazy, days: 365 }] },
  })

  expect found.shed == Shed { cubicles: 1, hot_tank: :small, timer: :five, sink: :no_sink }
}

test "each of the four measures counts for more than all that come after it" {
  start = appraise(Choices {})
  best_first = [(9, 9, 9, 9), (8, 1, 8, 8), (8, 2, 1, 7), (8, 2, 2, 1), (8, 2, 2, 2)].map(
    ((good_showers, grumbling, pence_to_own, price)) => rank(Appraisal {
      ..start,
      good_showers,
      grumbling,
      pence_to_own,
      price,
    })
  )
  for at in 1..best_first.size { expect best_first[at - 1] < best_first[at] }
}

// A 6 kW immersion would please them too, and would save £2.16 a day by ruling the room heater out.
test "the search never saves money by taking the room heater's power" {
  set_time_limit(120s)
  found = run(Choices {
    shed: Shed { heater: each(:immersion_3, :immersion_6), room_heater: :two_kw },
    year: Year { rows: [Row { season: :easter, party: 1, pace: :lazy, days: 100 }], years_kept: 1 },
  })

  expect found.shed.heater == :immersion_3 and found.shed.room_heater == :two_kw
}
