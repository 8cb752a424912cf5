import ./choices { Field, Shed }

// That's how the drawing lines them up, too.
test "of two who reach the sink in the same tick, the one from the lower pitch goes first" {
  var campers: List<Camper> = [
    Camper { id: 3, stage: :queueing_for_sink, since: 7 },
    Camper { id: 4, stage: :queueing_for_sink, since: 7 },
  ]
  let_in(edit campers, 7, Plan(Shed {}, Field {}))
  expect campers.map(camper => camper.stage) == [:washing_up, :queueing_for_sink]
}
