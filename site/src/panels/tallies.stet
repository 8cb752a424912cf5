// The two sums that always balance, at the moment that's on show.
import ../playback
import ../rules/clock { time_of_day }

pub view Tallies() {
  <div class="tallies">
    <WaterTally/>
    <CamperTally/>
  </div>
}

view WaterTally() {
  account = playback.now.water.account()

  <section class="panel" id="water-tally">
    <h2>"Every litre" <small>"by {time_of_day(playback.tick)}"</small></h2>
    <p class="sum">
      <Term amount="{account.drawn.with_commas()} L" label="drawn"/>
      "="
      <Term amount="{account.supplied.with_commas()} L" label="from the pipe"/>
      "+"
      <Term amount="{account.fall} L" label="fall in storage"/>
    </p>
    <small class="note">
      if playback.now.plan.shed.has_pump() {
        "The cold tank began full, and now holds {playback.now.water.stored_litres()} L."
      } else {
        "With no cold tank, every litre has to come down the pipe as it's used."
      }
    </small>
  </section>
}

view CamperTally() {
  count = playback.now.headcount()

  <section class="panel" id="camper-tally">
    <h2>"Every camper" <small>"at {time_of_day(playback.tick)}"</small></h2>
    <p class="sum">
      <Term amount="{playback.now.campers.size}" label="campers"/>
      "="
      <Term amount="{count.served}" label="served"/>
      "+"
      <Term amount="{count.still_waiting()}" label="still waiting"/>
    </p>
    <small class="note">
      "Still waiting: {count.in_tents} in their tents, {count.queueing} in the queue and {count.in_cubicles} not yet out of a cubicle."
    </small>
  </section>
}

view Term(amount: Str, label: Str) {
  <span><strong>{amount}</strong><small>{label}</small></span>
}
