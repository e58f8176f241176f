// The rules, in full and in brief.
import widgets/dialog
import widgets/shortcuts
import ../keys
import ../rules/board { lap_count, peek_depth, peek_price, starting_iron, swap_price }
import ../rules/chute { brass_count, ring_count }

pub view Primer() {
  <div class="rules">
    <p>
      <b>"Catch the brass. "</b>
      "{brass_count} of the chute's {ring_count} rings are brass, and each wins the next prize on the shelf. The rest are iron, to spend."
    </p>
    <p>
      <b>"Trade, then pass. "</b>
      "On each lap, everyone may swap horses with a neighbor. Then horses 1 to 4 go by, and each rider takes one ring, risks two or takes none."
    </p>
    <p>
      <b>"Mind who's watching. "</b>
      "What you see in a peek is private. But swap right after one, and your rivals will guess why."
    </p>
  </div>
}

pub view Help(on.close) {
  <dialog.Dialog class="help" aria-label="The rules" on.close={on.close()}>
    <div class="rules">
      <h2 tabindex="-1" autofocus>"How to ride"</h2>
      <Primer/>
      <h3>"The small print"</h3>
      <ul>
        <li>
          "A peek costs {peek_price} iron and shows the next {peek_depth} rings. It doesn't use up your trade or your pass."
        </li>
        <li>
          "A swap can't be refused, and its {swap_price} iron goes to the rider you unseat. Horses 1 and 4 are neighbors too."
        </li>
        <li>"Later traders can undo your plans, so the order of trading moves round each lap."</li>
        <li>
          "One ring is a sure catch. Reach for two, and half the time you fumble, and both stay where they are."
        </li>
        <li>
          "The ride ends with the last brass ring, or after {lap_count} laps. The most points win, and iron breaks a tie."
        </li>
        <li>
          "The percentages come from the count, your peeks and how your rivals behave. They guess in the same way, so a bluff can fool them, or you."
        </li>
      </ul>
      <h3>"An evening"</h3>
      <ul>
        <li>
          "Under New ride, the booth also offers an evening: three rides, on your ticket and the next two."
        </li>
        <li>
          "Points add up, and the most wins the evening. Iron at the end of the third ride breaks a tie, and nobody wins without a prize."
        </li>
        <li>
          "Everyone starts the next ride with {starting_iron} iron, plus half of what they ended with, rounded down."
        </li>
        <li>
          "Swap for a ring that you've seen is iron, with no brass seen just behind it, and you're caught bluffing when the ride ends. All through the next ride, the others take your swaps for hunches. The same goes for your rivals."
        </li>
        <li>
          "Evenings have their own line in your record. Leaving one after your first move is a loss, even between rides. If one of its tickets had already counted, it's only practice."
        </li>
      </ul>
      <h3>"Links"</h3>
      <ul>
        <li>
          "Under New ride, Copy link gives you a link to the ride or evening that you're on. A friend who opens it starts from the beginning, with the same chute, horses and fumbles. It carries none of your moves."
        </li>
        <li>
          "A ride from a link counts like any other. If you open one partway through a ride or an evening, the booth asks before you leave."
        </li>
      </ul>
      <h3>"Keys"</h3>
      <shortcuts.Sheet class="keys" commands={keys.commands}/>
      <p>"To read about a ring, a prize or a guess, Tab to its row and use the arrow keys."</p>
      <button class="primary" on.click={on.close()}>"Back to the ride"</button>
    </div>
  </dialog.Dialog>
}
