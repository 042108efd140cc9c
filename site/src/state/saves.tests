import json
import random
import test_tabs { BrowserTab, css, open_tab, role, wait }
import ../helpers {
  adas_pattern, call, carry_on, come_back, first_secret, headline, lay, lay_all, open_game,
  puzzle_of, refusal, resume_from_menu, resume_game, rounds_won, scores, second_secret, second_tab,
  set_pattern, sew_from_middle, slots, stored_game, taking_turns, turned_up, win_round,
}
import ../rules/levels { Level }
import ../rules/point { Point }

with test_tabs

fn while_full(tab: BrowserTab, steps: fn()) {
  tab.set_storage_full(true)
  steps()
  tab.set_storage_full(false)
}

fn lobby_for_one() -> BrowserTab {
  tab = open_tab("/")
  tab.click("Wren")
  tab.click("Heron")
  tab
}

// What one tab finds in storage.

// The page wrote these two texts in January 2027.
const old_game = `{"seed":9,"luck":0,"players":[{"name":"Ada"},{"name":"Bo"}],"takes_turns":true,"events":[{"played":{"call":[{"teeth":"wide","motion":"pull","heading":"down"},{"teeth":"wide","motion":"pull","heading":"right"}]}},"next_round",{"set_pattern":[{"teeth":"close","motion":"zigzag","heading":"left"},{"teeth":"wide","motion":"pull","heading":"up"},{"teeth":"wide","motion":"pull","heading":"left"}]},{"played":{"ask":[{"x":0,"y":0},0]}}]}`
const old_drafts = `{"round":{"seed":9,"luck":0,"players":[{"name":"Ada"},{"name":"Bo"}],"level":1},"by_seat":[[1,[[0,{"teeth":"close","motion":"zigzag","heading":"left"}],[2,{"teeth":"wide","motion":"pull","heading":"left"}]]]]}`

test "a game and a draft that an earlier page saved can be resumed" {
  tab = open_tab("/")
  tab.store(:local, "game", old_game)
  tab.store(:local, "drafts", old_drafts)
  come_back(tab)
  expect headline(tab) == "Bo’s turn" and tab.texts(css(".score")) == ["11", "0"]
  expect tab.texts(css(".stakes")) == ["Round 2 of 5 · worth 14 points"]
  expect tab.texts(css(".clue")) == ["Pass 1: 15 mm left"]
  expect tab.texts(css(".mark")).join("") == ""
  expect turned_up(tab, "Bo") == "Bo’s recipe: Close zigzag left, empty, Wide pull left"
  expect tab.texts(css(".mark")) == ["Fits"]
}

test "a saved game that breaks the rules is refused out loud, and isn't erased" {
  broken = `{"players":[{"name":"Ada"}],"events":["next_round"]}`
  tab = open_tab("/")
  tab.store(:local, "game", broken)
  tab.click("Resume your game")
  expect tab.stored(:local, "game") == broken
  expect tab.is_visible("Start a new game")
    and tab.is_visible("That game can’t be resumed, since its moves don’t fit these rules.")
}

test "a saved comb that isn't on the rack is left out" {
  tab = open_game(["Ada"])
  lay(tab, "Close pull down", 1)
  lay(tab, "Wide pull right", 2)
  tab.store(:local, "drafts", tab.stored(:local, "drafts")?.replace("close", "fine"))
  come_back(tab)
  expect slots(tab) == "Your recipe: empty, Wide pull right"
}

test "if the browser's storage is cleared, the next move saves the whole game again" {
  tab = open_game(["Ada"], events: rounds_won(1))
  tab.store(:local, "game", none)
  sew_from_middle(tab, 1)
  expect stored_game(tab).events == rounds_won(1) + [:played(:ask(Point {}, 0))]
}

// Two tabs, whose saves all succeed.

test "a tab that has fallen behind can't undo another's moves, and can catch up" {
  behind = open_game(["Ada", "Bo"])
  ahead = second_tab()
  sew_from_middle(ahead, 2)
  sew_from_middle(ahead, 2)
  played = ahead.stored(:local, "game")
  sew_from_middle(behind, 1)
  expect behind.stored(:local, "game") == played

  // The move wasn't made, so its thread mustn't show.
  expect behind.count(css(".thread")) == 0
  expect behind.is_visible(refusal)
  behind.click("Resume your game")
  sew_from_middle(behind, 1)
  expect behind.texts(css(".number text")) == ["2", "2", "1"]
}

test "a tab may repeat the one move that it missed, unless it has something unsaved" {
  (late, other) = (open_game(["Ada", "Bo"]), second_tab())
  has_unsaved = each(false, true)
  if has_unsaved { while_full(late, () => lay(late, "Wide pull down", 1)) }
  sew_from_middle(other, 1)
  sew_from_middle(late, 1)
  expect late.is_visible(refusal) == has_unsaved and stored_game(late).events.size == 1
  if not has_unsaved {
    expect headline(late) == "Bo’s turn" and late.texts(css(".clue")) == ["Pass 1: 3 mm down"]
  }
}

test "a call in an old tab neither replaces a newer game nor shows how it would end" {
  older = open_game(["Ada"])
  newer = open_game(["Bo"]).stored(:local, "game")
  call(older, first_secret)
  expect older.is_visible("Resume your game")
  wait(6s)
  expect older.is_visible("Resume your game") and older.stored(:local, "game") == newer
}

test "combing starts afresh on resuming, and a tab that's behind can't set a pattern" {
  set_time_limit(2m)
  [first, second] = [0, 1].map(_ => resume_game(taking_turns(["Ada", "Bo"]))) else panic("two tabs")
  first.click("Start combing")
  lay_all(first, adas_pattern[..2])
  if each(true, false) { come_back(first) } else { resume_from_menu(first) }
  expect headline(first) == "Ada combs this round. Everyone else, look away."
  first.click("Start combing")
  expect first.count(css(".slot")) == 3 and first.count(css(".slot.comb")) == 0
  set_pattern(first, adas_pattern)

  saved = first.stored(:local, "game")
  second.click("Start combing")
  set_pattern(second, if each(true, false) { second_secret } else { adas_pattern })
  expect second.is_visible(refusal)
  expect second.stored(:local, "game") == saved
  second.click("Resume your game")
  come_back(first)
  for tab in [second, first] { lay_all(tab, adas_pattern) }
  for tab in [second, first] {
    tab.click("Call it!")
    wait(9s)
    expect scores(tab) == [10, 15]
  }
}

test "a tab that never heard of another's moves neither loses them nor resumes without them" {
  tab = open_game(["Ada"])
  played = json.encode(Record { ..stored_game(tab), events: rounds_won(1) })
  tab.store(:local, "game", played, is_heard: false)
  if each(true, false) { sew_from_middle(tab, 1) } else { tab.click("Menu") }
  if each(true, false) {
    tab.click("Start a new game")
    expect tab.stored(:local, "game") == played
    tab.click("Keep it")
  }

  tab.click("Resume your game")
  expect tab.stored(:local, "game") == played and tab.is_visible("Kingfisher")
}

test "playing again asks before it replaces a game that another tab has begun" {
  set_time_limit(2m)
  finished =
    open_game(["Ada"], events: rounds_won(4) + [:played(:call(puzzle_of(:peacock).secret))])
  begun = open_game(["Bo"], events: rounds_won(1)).stored(:local, "game")
  finished.click("Play again")
  finished.click("Keep it")
  expect finished.stored(:local, "game") == begun
}

test "however two tabs and their rivals take turns, the saved game only grows" {
  set_time_limit(3m)
  var rng = random.new(each(0..4))
  tabs = [0, 1].map(_ => open_game(["Ada"], rivals: [:magpie]))
  for tab in tabs { tab.set_frame_rate(1) }

  var kept = stored_game(tabs[0])
  for _ in 0..30 {
    tab = tabs[rng.below(2)]
    if tab.is_visible("Resume your game") { tab.click("Resume your game") } else { carry_on(tab) }
    wait(1s * rng.below(4))
    now = stored_game(tab)
    expect now.events.starts_with(kept.events) and Record { ..now, events: kept.events } == kept
    kept = now
  }

  // Refusing every move wouldn't do.
  expect kept.events.has(:next_round)
}

test "a tab that has fallen behind saves no comb, and loses no move" {
  (ahead, behind) = (open_game(["Ada"]), second_tab())
  lay(ahead, "Wide pull down", 1)
  sew_from_middle(ahead, 1)
  lay(behind, "Close pull right", 2)
  for tab in [behind, ahead] {
    come_back(tab)
    expect tab.count(css(".thread")) == 1 and slots(tab) == "Your recipe: Wide pull down, empty"
  }
}

test "once another tab has begun a new game, laying saves nothing, even if this tab never heard" {
  tab = open_game(["Ada"])
  begun = `{"seed":45,"players":[{"name":"Ada"}]}`
  tab.store(:local, "game", begun, is_heard: each(true, false))
  lay(tab, "Wide pull down", 1)
  expect tab.stored(:local, "game") == begun and tab.stored(:local, "drafts") is none
}

test "a comb that's laid in one tab neither blocks another's move, nor is lost by it" {
  (one, other) = (open_game(["Ada", "Bo"]), second_tab())
  lay(one, "Wide pull down", 1)
  sew_from_middle(other, 1)
  lay(other, "Close pull right", 2)
  sew_from_middle(other, 1)
  expect turned_up(other, "Ada") == "Ada’s recipe: Wide pull down, empty"
}

test "pressing an empty slot with empty hands doesn't save over another tab's recipe" {
  (one, other) = (open_game(["Ada"]), second_tab())
  lay(one, "Wide pull down", 1)
  other.click("Pass 2: empty")
  come_back(other)
  expect slots(other) == "Your recipe: Wide pull down, empty"
}

test "a tab that never heard of a comb finds it on resuming" {
  tab = open_game(["Ada"])
  lay(tab, "Close pull down", 1)
  tab.store(
    :local,
    "drafts",
    tab.stored(:local, "drafts")?.replace("close", "wide"),
    is_heard: false,
  )
  resume_from_menu(tab)
  expect slots(tab) == "Your recipe: Wide pull down, empty"
}

const no_combs: List<Text> = ["empty", "empty"]

// What a tab should have in its slots, by the rules in README.md.
data Expected { threads: Int = 0, combs: List<Text> = no_combs, is_face_up: Bool = true }

test "however three friends lay, sew and come back in two tabs, each sees only their own recipe" {
  set_time_limit(3m)
  var rng = random.new(each(0..4))
  names: List<Text> = ["Ada", "Bo", "Cy"]
  combs: List<Text> = ["Wide pull down", "Close pull down", "Wide pull right"]
  tabs = [open_game(names), second_tab()]
  var expected = [Expected {}, Expected {}], recipes = List.filled(3, no_combs), threads = 0
  var which = 0
  for _ in 0..50 {
    if rng.below(5) == 0 { which = 1 - which }
    tab = tabs[which]
    edit shown = expected[which]
    (act, game) = (rng.below(8), tab.stored(:local, "game"))
    if act < 3 {
      // The tabs sew different passes, so one that's behind is always sent to the menu.
      if act == 0 { tab.reload() } else { sew_from_middle(tab, which + 1) }
      if act > 0 and shown.threads == threads {
        threads += 1
      } else {
        tab.click("Resume your game")
      }

      theirs = recipes[threads % 3]
      shown = Expected { threads, combs: theirs, is_face_up: theirs == no_combs }
    } else if shown.is_face_up {
      change_slot(tab, edit shown.combs, rng.below(2), combs[rng.below(3)])
      if shown.threads == threads { recipes[threads % 3] = shown.combs }
    } else {
      tab.click("Show {names[shown.threads % 3]}’s recipe")
      shown.is_face_up = true
    }

    name = names[shown.threads % 3]
    expect slots(tab)
      == "{name}’s recipe: {if shown.is_face_up { shown.combs.join(", ") } else { "" }}"
    expect headline(tab) == "{name}’s turn" and tab.count(css(".thread")) == shown.threads
    expect act < 3 or tab.stored(:local, "game") == game
  }
}

// Lays the comb in this step, or takes it back if it's there already.
fn change_slot(tab: BrowserTab, edit combs: List<Text>, step: Int, comb: Str) {
  is_there = combs[step] == comb
  if combs.find(comb) is some(from) { combs[from] = "empty" }
  if is_there {
    tab.click("Pass {step + 1}: {comb}")
    tab.click(comb)
  } else {
    lay(tab, comb, step + 1)
    combs[step] = comb
  }
}

// Storage that's full, in one tab or in two.

test "a game can be started, left and resumed in a browser that won't save it" {
  tab = open_tab("/")
  tab.set_storage_full(true)
  tab.click("Wren")
  tab.click("Heron")
  tab.click("Start a new game")
  for threads in 1..=2 {
    sew_from_middle(tab, 1)
    resume_from_menu(tab)
    expect tab.count(css(".thread")) == threads
  }
}

test "recipes outlast turns and the menu in a browser that has stopped saving" {
  tab = open_game(["Ada", "Bo"])
  tab.set_storage_full(true)
  lay(tab, "Wide pull down", 1)
  sew_from_middle(tab, 1)
  lay(tab, "Close pull right", 2)
  resume_from_menu(tab)
  sew_from_middle(tab, 1)
  expect tab.count(css(".thread")) == 2
  expect turned_up(tab, "Ada") == "Ada’s recipe: Wide pull down, empty"
}

test "a tab whose move wasn't saved gives way to another that has played on" {
  set_time_limit(2m)
  failed = open_game(["Ada"])
  while_full(failed, () => sew_from_middle(failed, 1))
  other = second_tab()
  win_round(other)
  win_round(other)
  if each(true, false) {
    sew_from_middle(failed, 2)
    expect failed.is_visible(refusal)
  } else {
    failed.click("Menu")
  }

  failed.click("Resume your game")
  come_back(other)
  for tab in [failed, other] {
    expect tab.texts(css(".stakes")) == ["Round 3 of 5 · worth 15 points"]
    expect tab.texts(css(".score")) == ["25"]
  }
}

test "if no other tab has played, the next move saves those that weren't saved" {
  tab = open_game(["Ada"])
  while_full(tab, () => sew_from_middle(tab, 1))
  sew_from_middle(tab, 2)
  come_back(tab)
  expect tab.texts(css(".clue")) == ["Pass 2: 32 mm right", "Pass 1: 3 mm down"]
}

test "a tab whose new game wasn't saved doesn't replace another's unasked" {
  failed = lobby_for_one()
  while_full(failed, () => failed.click("Start a new game"))
  other = lobby_for_one()
  other.click("Start a new game")
  sew_from_middle(other, 1)
  played = stored_game(other)
  if each(true, false) {
    failed.click("Menu")
    failed.click("Start a new game")
    expect failed.is_visible("Replace your unfinished game?")
    failed.click("Keep it")
  } else {
    sew_from_middle(failed, 1)
    expect failed.is_visible(refusal)
  }

  expect stored_game(other) == played
}

test "a game that's replaced while storage is full gives way at the new one's first saved move" {
  set_time_limit(2m)
  sew_from_middle(open_game(["Ada"]), 1)
  tab = lobby_for_one()
  while_full(tab, () => {
    tab.click("Start a new game")
    tab.click("Replace it")
    sew_from_middle(tab, 2)
  })

  sew_from_middle(tab, 1)
  come_back(tab)
  expect tab.texts(css(".name")) == ["You"] and tab.texts(css(".number text")) == ["2", "1"]
}

test "a tab whose comb wasn't saved resumes with the recipes of another that has played" {
  failed = open_game(["Ada", "Bo"])
  while_full(failed, () => lay(failed, "Wide pull down", 1))
  other = second_tab()
  sew_from_middle(other, 1)
  lay(other, "Close pull right", 2)
  resume_from_menu(failed)
  expect turned_up(failed, "Bo") == "Bo’s recipe: empty, Close pull right"
  sew_from_middle(failed, 1)
  expect slots(failed) == "Ada’s recipe: empty, empty"
}

test "a tab's unsaved moves are given up even if another tab made the first of them too" {
  failed = open_game(["Ada"])
  while_full(failed, () => for pass in [1, 2] { sew_from_middle(failed, pass) })
  sew_from_middle(second_tab(), 1)
  sew_from_middle(failed, 1)
  expect failed.is_visible(refusal)
  failed.click("Resume your game")
  sew_from_middle(failed, 1)
  expect failed.texts(css(".number text")) == ["1", "1"] and stored_game(failed).events.size == 2
}

test "clearing the storage to make room loses no move or recipe, and the warning then goes" {
  tab = open_game(["Ada", "Bo"])
  lay(tab, "Wide pull down", 1)
  while_full(tab, () => {
    sew_from_middle(tab, 1)
    lay(tab, "Close pull right", 2)
  })

  expect tab.count(role(:alert)) == 1
  for key in ["game", "drafts"] { tab.store(:local, key, none) }
  sew_from_middle(tab, 1)
  expect tab.count(role(:alert)) == 0
  come_back(tab)
  expect turned_up(tab, "Ada") == "Ada’s recipe: Wide pull down, empty"
  sew_from_middle(tab, 1)
  expect turned_up(tab, "Bo") == "Bo’s recipe: empty, Close pull right"
}

test "a comb that's laid in an unsaved round waits for it, and spares the saved round's recipes" {
  set_time_limit(2m)
  failed = open_game(["Ada"])
  while_full(failed, () => win_round(failed))
  other = second_tab()
  lay(other, "Close pull right", 2)
  lay(failed, "Close pull up", 1)
  is_overtaken = each(true, false)
  sew_from_middle(if is_overtaken { other } else { failed }, 1)
  come_back(other)
  expect slots(other)
    == if is_overtaken {
      "Your recipe: empty, Close pull right"
    } else {
      "Your recipe: Close pull up, empty, empty"
    }
}

test "a recipe that couldn't be saved doesn't replace a later one from another tab" {
  failed = open_game(["Ada"])
  while_full(failed, () => lay(failed, "Wide pull down", 1))
  lay(second_tab(), "Close pull right", 2)
  sew_from_middle(failed, 1)
  come_back(failed)
  expect slots(failed) == "Your recipe: empty, Close pull right"
}

test "after a tab gives way, the warning of its failed save stays until its next move" {
  warning = "Your changes couldn't be saved on this device."
  failed = open_game(["Ada"])
  while_full(failed, () => sew_from_middle(failed, 1))
  sew_from_middle(second_tab(), 2)
  resume_from_menu(failed)
  expect failed.texts(css(".clue")) == ["Pass 2: 32 mm right"] and failed.is_visible(warning)
  sew_from_middle(failed, 1)
  expect failed.texts(css(".clue")) == ["Pass 1: 3 mm down", "Pass 2: 32 mm right"]
  expect not failed.is_visible(warning)
}

const friends: List<Text> = ["Marbler 1", "Marbler 2"]

// A game's first round, by the rules in README.md. `version` counts the browser's saved games and
// moves. `passes` are the threads' numbers, and `combs` are in each friend's first slot.
data Known {
  version: Int = 0,
  game: Int = 0,
  passes: List<Text> = [],
  combs: Map<Int, Text> = Map(),
}

// A tab's `combs` are only those that it couldn't save.
fn save_combs(edit own: Known, edit saved: Known, edit other: Known) {
  for seat, comb in own.combs {
    saved.combs[seat] = comb
    if other.game == own.game { _ = other.combs.swap_remove(seat) }
  }

  own.combs = Map()
}

fn save_game(edit own: Known, edit saved: Known, edit other: Known) {
  own.version = saved.version + 1
  saved = Known { ..own, combs: if own.game == saved.game { saved.combs } else { Map() } }
  save_combs(edit own, edit saved, edit other)
}

fn start_for_friends(tab: BrowserTab) {
  tab.click("Menu")
  if tab.is_checked("Wren") {
    for button in ["Wren", "Heron", "Add a friend"] { tab.click(button) }
  }

  tab.click("Start a new game")
}

type Act = sew | lay | resume | reload | begin

test "whichever saves fail, two tabs show and keep just what they should" {
  set_time_limit(3m)
  var rng = random.new(each(0..6))
  acts: List<Act> = [:sew, :sew, :sew, :lay, :lay, :lay, :lay, :resume, :resume, :reload, :begin]
  rack = Level.fledgling.rack()
  var tabs = [open_game(friends), second_tab()], which = 0, laid = 0
  var own = Known {}, other = Known {}, saved = Known {}
  for step in 1..=50 {
    if rng.chance(0.35) {
      which = 1 - which
      other = replace(edit own, other)
    }

    (tab, act, is_full) = (tabs[which], acts[rng.below(acts.size)], rng.chance(0.4))
    is_behind = own.version != saved.version
    if act == :reload or (is_behind and act != :lay) { own = Known { ..saved, combs: Map() } }
    tab.set_storage_full(is_full)
    match act {
      :sew => {
        // The tabs sew different passes, so neither repeats a move that it missed.
        sew_from_middle(tab, which + 1)
        expect tab.is_visible("Resume your game") == is_behind
        if is_behind { tab.click("Resume your game") } else { own.passes.push("{which + 1}") }
        if not is_behind and not is_full { save_game(edit own, edit saved, edit other) }
      }
      :lay => {
        laid += 1
        comb = rack[laid % rack.size].label()
        lay(tab, comb, 1)
        if not is_behind {
          own.combs[own.passes.size % 2] = comb
          if not is_full and own.game == saved.game { save_combs(edit own, edit saved, edit other) }
        }
      }
      :resume => resume_from_menu(tab)
      :reload => come_back(tab)
      :begin => {
        start_for_friends(tab)
        expect tab.is_visible("Replace it") == not own.passes.is_empty()
        if not own.passes.is_empty() { tab.click("Replace it") }
        own = Known { version: own.version, game: step }
        if not is_full { save_game(edit own, edit saved, edit other) }
      }
    }

    tab.set_storage_full(false)
    expect stored_game(tab).events.size == saved.passes.size
    if act != :lay { expect_shown(tab, own, saved) }
  }
}

fn expect_shown(tab: BrowserTab, own: Known, saved: Known) {
  seat = own.passes.size % 2
  kept = if own.game == saved.game { saved.combs.get(seat) } else { none }
  comb = own.combs.get(seat) else (kept else "empty")
  shown = if comb == "empty" { slots(tab) } else { turned_up(tab, friends[seat]) }
  expect shown == "{friends[seat]}’s recipe: {comb}, empty"
  expect tab.texts(css(".number text")) == own.passes
}
