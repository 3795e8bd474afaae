// The rules, for someone who is new.
import icons { Icon }
import widgets/dialog
import widgets/shortcuts
import ./turn_bar { steering_keys }

pub view Rules() {
  <ol class="how-to-play">
    <li>
      <b>"Get three secret errands."</b>
      " Each names two houses, to keep together on one side of the parade or cut apart by it."
    </li>
    <li>
      <b>"Take turns steering."</b>
      " Go one block east, north or south, but never back to a corner or onto the boundary hedge."
    </li>
    <li>
      <b>"Reach the eastern edge."</b>
      " The route has cut the town in two. All errands are revealed, and each that came true scores a point."
    </li>
  </ol>
}

view FestivalRules() {
  <h3>"Festivals"</h3>
  <ul class="how-to-play festival-rules">
    <li>
      <b>"Play a match."</b>
      " The host can start a festival of one to three rounds. A round has a parade for each player, so everyone goes first once."
    </li>
    <li>
      <b>"Top the table."</b>
      " Most points makes the champion, who needs at least one. A tie goes to parades won or shared, and then to points in the latest parade, the one before, and so on. Players still level share the title."
    </li>
    <li>
      <b>"Stay to the end."</b>
      " If you leave between parades, you've withdrawn and can't be champion. Sitting out doesn't take you out of a festival that you're in. Newcomers watch until it's over. It has no champion if the host calls it off, or only one player remains."
    </li>
  </ul>
}

pub view HowToPlay() {
  var is_open = false

  <button class="ghost" aria-label="How to play" on.click={@is_open = true}>
    <Icon name={icons.circle_question_mark}/>
    <span class="wide-only">"How to play"</span>
  </button>
  if @is_open {
    <dialog.Dialog aria-label="The rules" class="rules" on.close={@is_open = false}>
      <div class="stack">
        <h2>"How to play"</h2>
        <Rules/>
        <FestivalRules/>
        <shortcuts.Sheet commands={steering_keys} class="wide-only"/>
      </div>
      <footer><button class="primary" on.click={@is_open = false}>"Got it"</button></footer>
    </dialog.Dialog>
  }
}
