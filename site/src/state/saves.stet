// The game and the drafts that the browser keeps for all its tabs, and any that it wouldn't keep.
import json
import storage
import ../rules/drafts { Draft, Drafts, RoundId, round_of }
import ../rules/record { Event, Record }
import ../rules/saving { Saves, Unsaved }

const game_key = "game"
const drafts_key = "drafts"

// Drafts are saved apart from the game, so that laying a comb can't write over a move.
live game_slot = storage.slot(game_key, Record {})
live drafts_slot = storage.slot(drafts_key, Drafts())

var unsaved: Unsaved? = none

pub live has_game = not @game_slot.value.players.is_empty()

// This asks the browser, since a slot misses other tabs' saves if its tab is frozen, or once a save
// of its own has failed.
fn stored() -> Saves {
  Saves {
    game: json.try_decode<Record>(Storage.get(:local, game_key) else "") else Record {},
    drafts: json.try_decode<Drafts>(Storage.get(:local, drafts_key) else "") else Drafts(),
  }
}

pub fn latest_game() -> Record {
  now = stored()
  if @unsaved is some(own) { own.latest_game(now) } else { now.game }
}

pub fn latest_drafts(round: RoundId) -> Drafts {
  now = stored()
  if @unsaved is some(own) { own.latest_drafts(now, round) } else { now.drafts }
}

pub fn is_behind(played: Record) -> Bool { saving.is_behind(played, @unsaved, stored()) }

pub fn is_too_late(move: Event, played: Record) -> Bool {
  saving.is_too_late(move, played, @unsaved, stored())
}

// Returns the game to resume. A tab that's behind gives up whatever it couldn't save.
pub fn catch_up() -> Record {
  if @unsaved is some(own) and own.is_behind(stored()) { @unsaved = none }
  latest_game()
}

// Any drafts that couldn't be saved before are saved with it.
pub fn keep_game(game: Record) {
  wanted = Saves { game, drafts: latest_drafts(round_of(game)) }
  var left = stored()
  write_game(game, edit left)
  write_drafts(wanted.drafts, edit left)
  @unsaved = Unsaved.between(wanted, left)
}

pub fn keep_draft(round: RoundId, seat: Int, draft: Draft) {
  var wanted = Saves { game: latest_game(), drafts: latest_drafts(round) }
  wanted.drafts.put(round, seat, draft)
  var left = stored()
  write_drafts(wanted.drafts, edit left)
  @unsaved = Unsaved.between(wanted, left)
}

// In both of these, `left` follows what the browser holds.
fn write_game(game: Record, edit left: Saves) {
  @game_slot.set(game)
  if not @game_slot.has_failed { left.game = game }
}

fn write_drafts(wanted: Drafts, edit left: Saves) {
  if (wanted != left.drafts or @drafts_slot.has_failed) and left.has_room_for(wanted) {
    @drafts_slot.set(wanted)
    if not @drafts_slot.has_failed { left.drafts = wanted }
  }
}
