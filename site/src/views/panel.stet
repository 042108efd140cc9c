// Everything beside the hoop during a game or practice.
import widgets/tabs
import ../rules/levels { Level }
import ../state/drafting
import ../state/help_dialog
import ../state/screen
import ../state/session
import ../state/tray
import ./combing { Tray }
import ./draft_shelf { DraftShelf }
import ./gallery { Gallery }
import ./ledger { Ledger }
import ./portrait { Portrait }
import ./prompt { Prompt }
import ./rack { Rack }
import ./replay { Replay }
import ./worktable { News }

pub view Panel() {
  live level = session.current.level

  <div class="panel">
    <PanelHeader title={@level.title}>
      "Round {Int(@level) + 1} of {Level.all.size} · worth {session.current.round.prize()} points"
    </PanelHeader>
    <News><Seats/><Prompt/></News>
    if screen.phase == :choosing {
      <Rack rack={session.current.round.puzzle.rack}/>
      if drafting.owner is some(seat) { <DraftShelf seat={seat}/> }
    } else if screen.phase == :combing {
      <Tray/>
    } else if screen.is_in_play {
      <Replay/>
    }
    if screen.phase == :won { <Gallery/> } else if screen.is_in_play { <Ledger/> }
  </div>
}

pub view PracticePanel() {
  <div class="panel">
    <PanelHeader title="Practice combing">"Nothing here is scored or saved."</PanelHeader>
    <tabs.Tabs
      id="rounds"
      class="rounds"
      aria-label="The round to practice"
      items={Level.all}
      selected={tray.level}
      on.select={tray.practice_with(value)}
    >
      view label(level) { {level.title} }
    </tabs.Tabs>
    <tabs.Panel id="rounds" class="tray"><Tray/></tabs.Panel>
  </div>
}

view PanelHeader(title: Str, children: view()) {
  <header>
    <div>
      <h1>{title}</h1>
      <p class="aside stakes">children()</p>
    </div>
    <button class="ghost small" on.click={help_dialog.open()}>"How to play"</button>
    <button class="ghost small" on.click={session.leave()}>"Menu"</button>
  </header>
}

view Seats() {
  live scores = session.current.scores()

  <ol class="seats" aria-label="Scores">
    for seat, player in session.players key seat {
      <li class="seat-{seat}" aria-current={seat == session.movers_seat}>
        <Portrait rival={player.rival}/>
        <span class="name">{player.name}</span>
        <span class="standing">
          <strong class="score">"{@scores[seat]}"</strong>
          if session.current.round.comber == seat { <span class="comber">"Comber"</span> }
        </span>
      </li>
    }
  </ol>
}
