// The first screen, where the table is seated.
import icons { Icon }
import ../rules/record { most_seats, seating }
import ../rules/rivals { Rival }
import ../state/help_dialog
import ../state/new_game
import ../state/saves
import ../state/screen
import ../state/session
import ./portrait { Portrait }

var names: List<Text> = [""]
var chosen: List<Rival> = [:wren, :heron]
var wants_turns = false

live is_full = @names.size + @chosen.size >= most_seats
live is_alone = @names.size + @chosen.size < 2
live takes_turns = @wants_turns and not @is_alone

table character(rival: Rival) -> Str {
  :wren   => "Pokes anywhere, and calls on a hunch."
  :heron  => "Asks well, and waits to be sure."
  :magpie => "Misses nothing, and gives little away."
}

fn invite(rival: Rival, is_invited: Bool) {
  @chosen.retain(other => other != rival)
  if is_invited { @chosen.push(rival) }
}

pub view Lobby() {
  <form class="lobby" on.submit={new_game.begin(seating(@names, @chosen), @takes_turns)}>
    <h1>"Uncomb " <em>"the"</em> " Feather"</h1>
    <p class="pitch">
      "These feathers began as round drops of ink. Race your rivals to name the comb strokes "
      "that made them, then prove it by running the combs backward."
    </p>
    <People/>
    <Rivals/>
    if @is_full {
      <p class="aside">"The table is full. It seats {most_seats}."</p>
    }
    <TakeTurns/>
    <div class="row">
      <button class="primary">"Start a new game"</button>
      if saves.has_game {
        <button type="button" on.click={session.resume()}>"Resume your game"</button>
      }
      <button type="button" on.click={screen.practice()}>"Practice combing"</button>
      <button type="button" class="ghost" on.click={help_dialog.open()}>"How to play"</button>
    </div>
  </form>
}

view TakeTurns() {
  <label class="turns">
    <input
      type="checkbox"
      aria-label="Take turns to comb"
      aria-describedby="turns"
      checked={@takes_turns}
      disabled={@is_alone}
      on.change={@wants_turns = checked}
    />
    <strong>"Take turns to comb"</strong>
    <span id="turns" class="aside">
      if @is_alone { "It needs two or more seats." } else { "Set each other’s puzzles." }
    </span>
  </label>
}

view People() {
  <div class="people" role="group" aria-labelledby="people">
    <h2 id="people">"Marblers at this screen"</h2>
    for seat in 0..@names.size {
      <div class="person seat-{seat}">
        <Portrait rival={none}/>
        <input
          aria-label="Name of marbler {seat + 1}"
          placeholder={if seat == 0 { "Your name" } else { "Friend’s name" }}
          maxlength="12"
          autocomplete="off"
          value={edit @names[seat]}
        />
        if seat > 0 {
          <button
            type="button"
            class="ghost icon"
            aria-label="Remove marbler {seat + 1}"
            on.click={_ = @names.remove(seat)}
          >
            <Icon name={icons.x}/>
          </button>
        } else {
          <button type="button" disabled={@is_full} on.click={@names.push("")}>
            "Add a friend"
          </button>
        }
      </div>
    }
  </div>
}

view Rivals() {
  <div class="rivals" role="group" aria-labelledby="rivals">
    <h2 id="rivals">"Computer rivals, from gentle to fierce"</h2>
    for rival in Rival.all {
      is_chosen = @chosen.has(rival)
      <label class="patch">
        <input
          type="checkbox"
          aria-label={rival.label}
          checked={is_chosen}
          disabled={@is_full and not is_chosen}
          on.change={invite(rival, checked)}
        />
        <Portrait rival={rival}/>
        <strong>{rival.label}</strong>
        <span class="aside">{character(rival)}</span>
      </label>
    }
  </div>
}
