pub view Footnote() {
  <footer id="model">
    <h2 class="kicker">"How the model works"</h2>
    <p>
      <b>"The street "</b>
      "is invented, and so are the counts that the page opens with. The model follows one lane "
      "each way. Nobody turns, parks or overtakes, and cars on the side streets aren’t counted."
    </p>
    <p>
      <b>"Counts "</b>
      "are cars an hour in one lane, and each period has its own. Cars are evenly spaced, with "
      "each one’s time rounded down to a whole second, so a count of 720 is a car every 5 seconds. "
      "They start two minutes before the charts do."
    </p>
    <p>
      <b>"Cars "</b>
      "either move at 30 mph or stand still, and none enters on a yellow. A queue takes 22 feet a "
      "car, and moves off at one car every 2 seconds. Cars that miss a green keep their places for "
      "the next, and a full block holds up the signal behind it. A car counts as queuing from its "
      "first stop until it crosses the line."
    </p>
    <p>
      <b>"Average waits "</b>
      "cover an hour of the period: every car that’s due at the first signal in the 60 minutes "
      "from 0:00, followed until it’s through, however long a jam holds it. Both plans get the "
      "same cars. The charts, queue lengths and counts of nonstop cars cover the first six minutes."
    </p>
    <p>
      <b>"Driver-hours "</b>
      "are that hour’s total wait, both ways, times the period’s hours, to the nearest tenth. The "
      "day’s totals add up the rows. A jam can get worse after its first hour, so its figure is "
      "marked “at least”. Traffic jams if a green passes fewer cars than enter, or if a full block "
      "holds any of the hour’s cars on a green."
    </p>
    <p>
      <b>"Walkers "</b>
      "are waiting at the curb, and step off 3 seconds into the walk signal. A brisk one covers 5 "
      "feet a second. The light changes when the hand stops flashing, and traffic is released 5 "
      "seconds later, after the side street’s yellow and an all-red. Time to spare is counted to "
      "that release. A slow walker who sets off late in the walk signal can be caught, even where "
      "one who was waiting gets across. The average wait is for people who arrive at random."
    </p>
    <p>
      <b>"A longer flashing hand "</b>
      "ends the walk signal sooner, so that someone who steps off at its last moment has more time "
      "to cross. With a long enough hand, the whole walk is safe for a slow walker. Walkers wait "
      "longer for it: each second moved from the walk adds one to the longest wait. Traffic is "
      "released when it was, so drivers lose nothing, and someone who was already waiting gains "
      "nothing. A hand is never shorter than today’s, and a walk is at least 7 seconds."
    </p>
    <p>
      <b>"Full retiming "</b>
      "starts from Quick fix, and lengthens the cycle until each green could pass a tenth more "
      "cars than the busier direction sends, or the cycle reaches 120 seconds. That leaves room "
      "for traffic that comes in bunches. The model’s cars never do, so where Quick fix also keeps "
      "up, its shorter cycle may cost drivers and walkers less."
    </p>
    <p>
      <b>"Real traffic "</b>
      "comes in bunches, so a signal that only just keeps up here would sometimes fall behind. Use "
      "this to compare plans, and not to time a real street."
    </p>
  </footer>
}
