test "there's a different person for every place on a full site" {
  expect Set.of(people.map(person => person.name)).size == pitches * 6
}

test "Bethan comes 28% of the way through a busy morning's 95 minutes, from ten past" {
  bethan = Camper { id: 1 }
  expect bethan.next_stage(218, Field {}, :untimed, true) == :in_tent
  expect bethan.next_stage(219, Field {}, :untimed, true) == :queueing
}

test "a timer ends her seven minutes early, and a longer one doesn't add to them" {
  bethan = Camper { id: 1, stage: :showering, since: 100 }
  expect bethan.next_stage(129, Field {}, :five, true) == :showering
  expect bethan.next_stage(130, Field {}, :five, true) == :dressing
  expect bethan.is_cut_short(:five) and not bethan.is_cut_short(:seven)
  expect Camper { ..bethan, id: 0 }.next_stage(130, Field {}, :seven, true) == :dressing
}

test "one person from each pitch stays on to wash up, if there's a sink" {
  expect Camper { id: 4, stage: :dressing }.next_stage(18, Field {}, :untimed, true)
    == :at_breakfast
  expect Camper { id: 5, stage: :dressing }.next_stage(18, Field {}, :untimed, true) == :finished
  expect Camper { id: 4, stage: :dressing }.next_stage(18, Field {}, :untimed, false) == :finished
}

test "a shower keeps its worst moments, and the first that was lukewarm" {
  var camper = Camper { id: 0 }
  camper.feel_shower(10, 370, 160)
  camper.feel_shower(11, 369, 40)
  camper.feel_shower(12, 300, 90)
  camper.feel_shower(13, 400, 160)
  expect camper.shower == Shower { began: 10, coldest: 300, lowest_pressure: 40, lukewarm_at: 11 }
}

test "someone who's still in a cubicle hasn't been served" {
  count = headcount(Stage.all.map(stage => Camper { id: 0, stage }))
  expect count == Headcount { served: 4, in_cubicles: 3, queueing: 1, in_tents: 1 }
  expect count.still_waiting() == 5
}
