import ./levels { Level }
import ./round { Round }

fn play_out(level: Level, players: [Rival], seed: Int) -> Round {
  var rng = random.new(seed)
  var played = Round(level.deal(edit rng), players.size, seed % players.size)
  while played.winner is none and played.log.size < 40 {
    rival = players[played.turn]
    expect rival.suspects(played.evidence()).has(played.puzzle.secret)
    expect played.play(rival.choose(played.evidence(), edit rng))
  }

  played
}

test "each rival solves every level alone, by legal moves, and never repeats a wrong call" {
  played = play_out(Level.all[each(0..5)], [Rival.all[each(0..3)]], each(0..2))
  expect played.winner == 0
  tangles = played.log.filter(entry => entry.clue is :tangle(_))
  expect tangles.all(tangle => tangles.count(other => other == tangle) == 1)
}

test "a table of rivals finishes any deal by legal moves" (level: Level, seed: u32) {
  expect play_out(level, Rival.all, seed).winner is not none
}

test "with no clues, every recipe is a suspect and nobody calls" {
  rival = Rival.all[each(0..3)]
  evidence = Evidence { rack: Level.fledgling.rack(), passes: 2, clues: [] }
  var rng = random.new(1)
  expect rival.suspects(evidence).size == 32
  expect rival.choose(evidence, edit rng) is :ask(_, _)
}

test "Magpie needs the fewest clues, and Wren the most" {
  [wren, heron, magpie] = Rival.all.map(rival => {
    List.filled_by(12, seed => play_out(:kingfisher, [rival], seed).log.size).sum()
  }) else panic("there are three rivals")

  expect magpie < heron < wren
}

test "given the whole answer at once, Magpie pounces but Heron checks" {
  rack = Level.fledgling.rack()
  secret = [rack[0], rack[4]]
  seen = [0, 1].map(step => Clue.thread(sew(secret, Point { x: 7400, y: 4200 }, step)))
  evidence = Evidence { rack: secret, passes: 2, clues: seen }
  var rng = random.new(1)
  expect Rival.heron.suspects(evidence) == [secret]
  expect Rival.heron.choose(evidence, edit rng) is :ask(_, _)
  expect Rival.magpie.choose(evidence, edit rng) == :call(secret)
}
