// Beginning a game, which replaces the one that the browser keeps.
import widgets/dialog
import ../rules/record { Player, Record }
import ./saves
import ./session

pub action begin(seated: List<Player>, takes_turns: Bool) {
  skip if running

  if saves.latest_game().is_unfinished() {
    is_agreed = await dialog.confirm(
      "Replace your unfinished game?",
      detail: "This browser keeps only one game.",
      accept: "Replace it",
      decline: "Keep it",
      is_destructive: true,
    )
    if not is_agreed { return }
  }

  start(seated, takes_turns)
}

fn start(take seated: List<Player>, takes_turns: Bool) {
  // The deal and the rivals' luck each come from a draw of their own.
  claim before replace_game(begun) {
    Random.below.calls.map(draw => draw.result) == [some(begun.seed), some(begun.luck)]
  }

  replace_game(Record { seed: any_seed(), luck: any_seed(), players: seated, takes_turns })
  session.resume()
}

fn any_seed() -> Int { Random.below(1_000_000_000) }

// This is a function so that a claim can ask what it was given.
fn replace_game(begun: Record) { saves.keep_game(begun) }
