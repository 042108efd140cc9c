// How to play.
import widgets/dialog
import ../rules/round { least_prize, points_per_pass, tangle_cost }
import ../state/help_dialog

pub view Help() {
  <dialog.Dialog class="help" aria-label="The rules" on.close={help_dialog.close()}>
    <h3 tabindex="-1" autofocus>"Name the secret passes, in order"</h3>
    <p>
      "Round drops were combed by a few passes from the rack. Each pass crossed the one before, "
      "and none was used twice. On your turn, either sew or call."
    </p>
    <dl>
      <dt>"Sew"</dt>
      <dd>
        "Push the needle into the hoop, and choose a pass. A running stitch shows how that speck "
        "moved during it, from the numbered button to the arrow. Everyone sees it."
      </dd>
      <dt>"Think"</dt>
      <dd>
        "Pick up a comb at any time. Its tracks are chalked in white, and a yellow ring shows "
        "where it would have taken each thread’s speck. It fits if the arrow’s point is on the "
        "red dot. Ink goes furthest under a tooth."
      </dd>
      <dt>"Check"</dt>
      <dd>
        "As you lay combs, each clue is marked “Fits” or “Doesn’t fit”. A thread checks its own "
        "pass, as chalk does. A tangle checks that you kept the combs that lifted, and changed the "
        "one that snagged. A clue has no mark until your slots say enough. Marks are only advice: "
        "a wrong comb can fit too, and you can call a recipe that doesn’t fit."
      </dd>
      <dt>"Call"</dt>
      <dd>
        "Lay a comb in each slot, and call it. If the circles come back, you win the round. If "
        "they tangle, you lose {tangle_cost} points, and everyone sees which pass snagged."
      </dd>
      <dt>"Score"</dt>
      <dd>
        "A round is worth {points_per_pass} points a pass. Each thread takes one off, down to "
        "{least_prize}. The most points after five rounds wins."
      </dd>
      <dt>"Be sly"</dt>
      <dd>
        "You can often read the last pass from the feathers for free, since their points lie on "
        "its tracks. The dotted gap between a thread and its needle was made by the later passes. "
        "And a thread on a track that several combs share tells your rivals little."
      </dd>
      <dt>"Practice"</dt>
      <dd>
        "“Practice combing”, on the menu, gives you a tray of round drops and any round’s rack. Lay "
        "combs in the slots to see what each does to the ink. Nothing is scored or saved."
      </dd>
      <dt>"Comb"</dt>
      <dd>
        "With “Take turns to comb”, rounds 2 to 5 each have a comber, or 3 to 5 at a table of three. "
        "While the others look away, the comber makes the pattern and sets it, and then takes no "
        "turns. They gain 1 point for each thread that lowers the prize, and {tangle_cost} for each "
        "wrong call."
      </dd>
    </dl>
    <button class="primary" on.click={help_dialog.close()}>"Got it"</button>
  </dialog.Dialog>
}
