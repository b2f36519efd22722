// How to play.
import widgets/dialog
import widgets/shortcuts
import ./desk/keys

pub view Regulations(on.close) {
  <dialog.Dialog aria-label="Regulations" on.close={on.close()}>
    <div class="stack">
      <h2 tabindex="-1" autofocus>"Regulations of the gate"</h2>
      <ol>
        <li>
          "Winter’s followers begin in town, and Spring’s in the queue. Nobody who has gone comes back."
        </li>
        <li>
          "Only a few may cross each week, in or out. Sending someone off from the queue isn’t a crossing."
        </li>
        <li>
          "Whoever isn’t stamped is delayed. Anyone still queuing when their visa runs out gives up and goes."
        </li>
        <li>
          "After the gate opens, all who are in town meet for that week. One going out doesn’t meet one coming in."
        </li>
        <li>
          "Each harvest needs one meeting, and may be spoiled by another. Only the weeks of your season count."
        </li>
      </ol>
      <shortcuts.Sheet commands={keys.commands}/>
      <button on.click={on.close()}>"Close"</button>
    </div>
  </dialog.Dialog>
}
