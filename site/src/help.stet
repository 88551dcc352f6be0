// The rules in a player's words, and the key to the chart.
import icons { Icon }
import widgets/dialog { Dialog }
import widgets/shortcuts
import ./session
import ./toolbar { commands }
import ./winter { coal_per_winter, sailing_days, snaps_per_winter, widening, widest_lockable }

pub view Rules(on.close) {
  <Dialog aria-label="The rules" on.close={on.close()}>
    <h2 tabindex="-1" autofocus>"How to play"</h2>
    <p>"The number on a channel is its width, which is how many ships it can carry."</p>
    <p>
      <b class="captain">"Each day, the captain"</b>
      " sails the icebreaker along one channel, which gets {widening} wider."
    </p>
    <p>
      <b class="frost">"Each night, the frost"</b>
      " narrows one channel by 1, or locks it for good if it's only {widest_lockable} wide. "
      "It can't touch the channels beside the icebreaker."
    </p>
    <p>
      <b class="convoy">
        "On days {sailing_days[0]}, {sailing_days[1]} and {sailing_days[2]}, a convoy"
      </b>
      " follows the captain's move, with as many ships as can get from the harbor to the sea."
    </p>
    <p>
      <b class="bottleneck">"The bottleneck"</b>
      " is the amber line that every ship has to cross. Its channels add up to the size of the "
      "convoy. Narrowing one always costs ships, and widening one helps until another line is as tight."
    </p>
    <p>
      <b>"The violet figures"</b>
      " show where your move would change the convoy at once: "
      <b class="figure">"+2"</b>
      " if it would grow by two ships, and "
      <b class="figure">"−1"</b>
      " if it would lose one. Those channels are edged in violet, and listed with the largest change "
      "first. One that you can't choose, or that would leave the convoy as it is, has no figure."
    </p>
    <p>
      <b class="frost">"Iced in."</b>
      " Once every lane is locked, the winter ends at once, and its remaining convoys count 0."
    </p>
    <p>
      "After the first winter, you swap roles on the same chart. The captain with the larger total wins."
    </p>
    <h3>"Coal and cold snaps"</h3>
    <p>
      "Unless you leave them out of a new match, each side has supplies. They're fresh for each "
      "winter, and leftovers are worth nothing. Undo gives back what a move spent."
    </p>
    <p>
      <b class="captain">"The captain has {coal_per_winter} sacks of coal,"</b>
      " to reach a channel that's further off. The icebreaker steams to its nearer end by the fewest "
      "open channels, burning a sack for each and widening none, and then sails it. If both ends are "
      "equally near, it starts from the one named first. A red number is free, and a pink tag gives "
      "the cost of each other one that you can afford. The icebreaker can't pass a lock."
    </p>
    <p>
      <b class="frost">"The frost has {snaps_per_winter} cold snaps."</b>
      " Ready one with its button, or C, and your move counts as two nights: width 3 locks, and "
      "anything wider loses 2. Width 2 locks without spending the snap, and the channels beside the "
      "icebreaker stay safe. The figures count a readied snap. Any move or Undo puts it away."
    </p>
    <div class="wide-only"><shortcuts.Sheet commands={commands}/></div>
    <footer><button class="primary" on.click={on.close()}>"Aye aye"</button></footer>
  </Dialog>
}

pub view Legend() {
  <ul class="legend" aria-label="The key to the chart">
    <li><span class="width">"3"</span>"Room for 3 ships"</li>
    if session.game.setup.has_supplies {
      <li><span class="tag">"2"</span>"Costs 2 sacks of coal"</li>
    }
    <li><span class="figure">"+2"</span>"The convoy would gain 2 ships"</li>
    <li><span class="figure">"−1"</span>"The convoy would lose 1"</li>
    <li><span class="line"></span>"The bottleneck"</li>
    <li><span class="specks"></span>"The way ships would go"</li>
    <li><Icon name={icons.lock}/>"Locked for good"</li>
  </ul>
}
