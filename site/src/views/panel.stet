// Everything beside the hoop while a game is on.
import ../rules/levels { Level }
import ../state/session
import ./gallery { Gallery }
import ./ledger { Ledger }
import ./portrait { Portrait }
import ./prompt { Prompt }
import ./rack { Draft, Rack }
import ./replay { Replay }

pub view Panel() {
  <div class="panel">
    <Heading/>
    <Seats/>
    <Prompt/>
    if session.phase == :choosing {
      <Rack/>
      <Draft/>
    } else {
      <Replay/>
    }
    if session.phase == :won { <Gallery/> } else { <Ledger/> }
  </div>
}

view Heading() {
  live level = session.current.level

  <header>
    <div>
      <h1>{@level.title}</h1>
      <p class="aside stakes">
        "Round {Int(@level) + 1} of {Level.all.size} · worth {session.current.round.prize()} points"
      </p>
    </div>
    <button class="ghost small" on.click={session.show_help(true)}>"How to play"</button>
    <button class="ghost small" on.click={session.leave()}>"Menu"</button>
  </header>
}

view Seats() {
  live scores = session.current.scores()

  <ol class="seats" aria-label="Scores">
    for seat, player in session.players key seat {
      <li class="seat-{seat}" aria-current={seat == session.current.round.turn}>
        <Portrait rival={player.rival}/>
        <span class="name">{player.name}</span>
        <strong class="score">"{@scores[seat]}"</strong>
      </li>
    }
  </ol>
}
