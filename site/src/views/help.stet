import widgets/dialog
import widgets/shortcuts
import ../state/commands
import ../state/editing

pub view Help() {
  <dialog.Dialog class="help" aria-labelledby="help-title" on.close={editing.close()}>
    <header>
      <h2 id="help-title">"Three ways to be fair"</h2>
      <button on.click={editing.close()}>"Close"</button>
    </header>
    <ul>
      <li>
        <b>"Gold"</b>
        " makes everyone’s trips add up to the least. Each person is one vote, so a home with most of the family keeps it at their door."
      </li>
      <li>
        <b>"Silver"</b>
        " is the average of where everyone lives, so one distant cousin can tow it a long way."
      </li>
      <li>
        <b>"Copper"</b>
        " makes the longest trip as short as it can be, however many people that puts out."
      </li>
      <li>
        <b>"The host"</b>
        " has the least total travel of the homes that someone lives in. All trips are one way, in a straight line."
      </li>
    </ul>
    <h2>"Taking turns"</h2>
    <ul>
      <li>
        <b>"A reunion"</b>
        " is recorded from the host card, and edited in the list of reunions. Everyone present that year came, unless you mark them as having stayed away. Its house wears bunting."
      </li>
      <li>
        <b>"A balance"</b>
        " is someone’s trips less their shares, through the year that’s showing. A share is a reunion’s total travel, divided equally among those who came. Above 0, they’ve traveled more than their share."
      </li>
      <li>
        <b>"The turn"</b>
        " to stay home goes to whoever is present with the highest balance above 0. It never changes the pots or the recommended host."
      </li>
    </ul>
    <h2>"Cars"</h2>
    <ul>
      <li>
        "Each household drives to the year’s reunion, or else to the recommended host, in as few five-seat cars as will hold those who come."
      </li>
      <li>
        "Homes at one address share their cars, nobody is picked up on the way, and those already there need none."
      </li>
    </ul>
    <h2>"On the map"</h2>
    <ul>
      <li>"Click a person, or drag them off, to lift them away and see how much they matter."</li>
      <li>"Drop a person on a house to move them there, from the year that’s showing."</li>
      <li>"Click open land to mark a home. Drag a house to correct its place in every year."</li>
      <li>
        "With a finger, rest on a house or a person for half a second, until a ring shows, and then drag. Any other swipe up or down scrolls the page."
      </li>
      <li>"Click a pot to see its arcs and its trail. A broader arc is a harder pull."</li>
    </ul>
    <h2>"Keys"</h2>
    <shortcuts.Sheet commands={commands.all}/>
    <p class="footnote">"Your family is kept in this browser, and isn’t sent anywhere."</p>
  </dialog.Dialog>
}
