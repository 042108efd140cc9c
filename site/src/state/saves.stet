// The game and the recipes that the browser keeps for all its tabs, and any that it wouldn't keep.
import json
import storage
import ../rules/drafts { Drafts, Laid, RoundId, round_of }
import ../rules/record { Record }
import ../rules/unsaved { Saves, Unsaved }

const game_key = "game"
const drafts_key = "drafts"

// Recipes are saved apart from the game, so that laying a comb can't write over a move.
live game_slot = storage.slot(game_key, Record {})
live drafts_slot = storage.slot(drafts_key, Drafts())

var pending: Unsaved? = none

pub live has_game = not @game_slot.value.players.is_empty()

// This asks the browser, since a slot misses other tabs' saves if its tab is frozen, or once a save
// of its own has failed.
fn stored() -> Saves {
  Saves {
    game: json.try_decode<Record>(Storage.get(:local, game_key) else "") else Record {},
    drafts: json.try_decode<Drafts>(Storage.get(:local, drafts_key) else "") else Drafts(),
  }
}

pub fn latest_game() -> Record {
  now = stored()
  if @pending is some(own) { own.latest_game(now) } else { now.game }
}

pub fn latest_drafts(round: RoundId) -> Drafts {
  now = stored()
  if @pending is some(own) { own.latest_drafts(now, round) } else { now.drafts }
}

// Whether this tab has something unsaved, and another has played since.
pub fn is_overtaken() -> Bool { @pending is some(own) and own.is_overtaken(stored()) }

pub fn give_way() {
  if is_overtaken() { @pending = none }
}

// Any recipes that couldn't be saved before are saved with it.
pub fn keep_game(game: Record) {
  wanted = Saves { game, drafts: latest_drafts(round_of(game)) }
  var left = stored()
  @game_slot.set(game)
  if not @game_slot.has_failed { left.game = game }
  keep_drafts(wanted, left)
}

pub fn keep_recipe(round: RoundId, seat: Int, laid: Laid) {
  var wanted = Saves { game: latest_game(), drafts: latest_drafts(round) }
  wanted.drafts.put(round, seat, laid)
  keep_drafts(wanted, stored())
}

fn keep_drafts(wanted: Saves, take left: Saves) {
  if (wanted.drafts != left.drafts or @drafts_slot.has_failed)
      and left.has_room_for(wanted.drafts) {
    @drafts_slot.set(wanted.drafts)
    if not @drafts_slot.has_failed { left.drafts = wanted.drafts }
  }

  @pending = if left == wanted { none } else { some(Unsaved { wanted, left }) }
}
