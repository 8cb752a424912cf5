// What the model takes for granted, so that a plumber can argue with it.

pub view Assumptions() {
  <dl class="assumptions">
    <dt>"A good shower"</dt>
    <dd>
      "It stays at 37 °C or more and at half a bar or more, and is over by ten. The wait for it is at most "
      "10 minutes, and any timer allows at least half the time that the camper wanted. Under 37 °C is "
      "lukewarm, and under 28 °C is cold."
    </dd>
    <dt>"The campers"</dt>
    <dd>
      "They're the same people every time, and like between 4 and 10 minutes under the water. Each takes a "
      "minute to undress and three to dress. One from each pitch comes back 20 minutes later, to wash "
      "up for 4 minutes."
    </dd>
    <dt>"Pressure"</dt>
    <dd>
      "The pipe stands at 3 bar, and loses that with the square of the flow. Heads and taps give their "
      "full flow from 1 bar up. A cold tank's pump is good for 50 litres a minute until the tank is dry. "
      "Toilets and standpipes aren't counted."
    </dd>
    <dt>"Heat"</dt>
    <dd>
      "The hot tank starts the morning at 60 °C, and cools from the bottom up. It's always full, so only the "
      "cold tank's level can fall. One heater serves the whole shed, through a valve that blends to 40 °C."
    </dd>
    <dt>"The room heater"</dt>
    <dd>
      "It's on a time switch, and runs flat out from six until ten on Easter and October mornings. In August "
      "it's off. A day when it runs pays for those four hours, and the evening's share doesn't add to them. "
      "It warms the room and not the water, and campers take as long as ever."
    </dd>
    <dt>"Power"</dt>
    <dd>
      "Every hookup is counted at its full rating, at 230 volts, along with 150 W of lights and fan. "
      "If the pump doesn't fit in what's left, it's ruled out, and its cold tank with it. So is a heater "
      "that doesn't fit beside all those that stay. The room heater is judged last, in the same way, and "
      "counts even in August. This is no substitute for an electrician."
    </dd>
    <dt>"Money"</dt>
    <dd>
      "Equipment prices are rough guesses, to be replaced by quotes. A day is this morning, plus your "
      "share for the evening, the tank's leaked heat and six hours of lights. The evening is only a share "
      "of the morning, so a large share may bill more heat than a small heater could make. Standing "
      "charges, waste water and an LPG heater's own electricity are left out."
    </dd>
    <dt>"The year"</dt>
    <dd>
      "Each row's day is counted to the penny, once for each of its days. Days that aren't listed cost "
      "nothing, and prices never rise. The cost to own is the equipment, plus the year's running cost for "
      "each year that you keep the shed."
    </dd>
  </dl>
}
