import json
import test_tabs { BrowserTab, css, open_tab, wait }
import ./rules/combs { Pass, uncomb }
import ./rules/drops { Drop }
import ./rules/game { Game }
import ./rules/levels { Level }
import ./rules/point { Point }
import ./rules/puzzle { Puzzle }
import ./rules/record { Event, Record, seating }
import ./rules/rivals { Rival }

// This seed's first secret is a wide pull down and then a wide pull right, which is easy to follow
// by hand. The teeth are 5600 apart, and one runs through the middle of the hoop.
pub const seed = 9

pub const first_secret: List<Text> = ["Wide pull down", "Wide pull right"]
pub const second_secret: List<Text> = ["Close pull up", "Wide pull left", "Wide zigzag up"]

pub const last_secret: List<Text> = [
  "Fine wave right", "Close wave down", "Wide zigzag right", "Wide wave down",
]

// In each of these calls, the last pass lifts and the one before it snags.
pub const first_round_miss: List<Text> = ["Close pull down", "Wide pull right"]
pub const second_round_miss: List<Text> = ["Wide pull up", "Close pull left", "Wide zigzag up"]

// This can be set in the second round.
pub const adas_pattern: List<Text> = ["Close zigzag left", "Wide pull up", "Wide pull left"]

pub const refusal = "Another tab has played since, so that move wasn’t made."

pub fn open_game(names: [Text], rivals: List<Rival> = [], events: List<Event> = []) -> BrowserTab {
  resume_game(Record { seed, players: seating(names, rivals), events })
}

pub fn resume_game(saved: Record) -> BrowserTab {
  tab = open_tab("/")
  tab.set_frame_rate(4)
  tab.store(:local, "game", json.encode(saved))
  tab.click("Resume your game")
  tab
}

// Ada and Bo's second round, with her about to comb.
pub fn open_tray() -> BrowserTab {
  tab = resume_game(taking_turns(["Ada", "Bo"]))
  tab.click("Start combing")
  tab
}

// The same, just after she has set her pattern.
pub fn open_combed() -> BrowserTab {
  tab = open_tray()
  set_pattern(tab, adas_pattern)
  tab
}

pub fn come_back(tab: BrowserTab) {
  tab.reload()
  tab.click("Resume your game")
}

pub fn resume_from_menu(tab: BrowserTab) {
  tab.click("Menu")
  tab.click("Resume your game")
}

pub fn sew_from_middle(tab: BrowserTab, pass: Int) {
  tab.press_in(css(".hoop"), "enter")
  tab.click("Sew pass {pass}")
}

pub fn headline(tab: BrowserTab) -> Text { tab.texts(css(".prompt h3")).join("") }

// The first and last points of a drawn line.
pub fn ends(tab: BrowserTab, selector: Str) -> Text {
  path = tab.attribute(css(selector), "d") else panic("it isn't a path")
  points = path.split(' ').list()
  "{points[1]} to {points[points.size - 1]}"
}

// Every point of a drawn line or outline.
pub fn drawn(tab: BrowserTab, selector: Str) -> List<Point> {
  path = tab.attribute(css(selector), "d") else panic("it isn't a path")
  path.replace("Z", "")[2..].split(' ').list().map(pair => parse_point(pair))
}

// The middle of a drawn circle.
pub fn center(tab: BrowserTab, selector: Str) -> Point {
  parse_point(["cx", "cy"].filter_map(name => tab.attribute(css(selector), name)).join(","))
}

pub fn parse_point(pair: Str) -> Point {
  [x, y] = pair.split(',').list().filter_map(part => part.to_int()) else panic("not a point")
  Point { x, y }
}

pub fn lay(tab: BrowserTab, comb: Str, pass: Int) {
  tab.click(comb)
  tab.click(css(".slot:nth-child({pass})"))
}

pub fn lay_all(tab: BrowserTab, recipe: [Text]) {
  for step, comb in recipe { lay(tab, comb, step + 1) }
}

pub fn call(tab: BrowserTab, recipe: [Text]) {
  lay_all(tab, recipe)
  tab.click("Call it!")
}

// Calls the saved round's secret, and goes on to the next round.
pub fn win_round(tab: BrowserTab) {
  saved = stored_game(tab).replay() else panic("it was refused")
  tab.set_frame_rate(1)
  call(tab, labels_of(saved.round.puzzle.secret))
  wait(15s)
  tab.click("Next round")
}

pub fn set_pattern(tab: BrowserTab, recipe: [Text]) {
  lay_all(tab, recipe)
  tab.click("Set this pattern")
}

pub fn scores(tab: BrowserTab) -> List<Int> {
  tab.texts(css(".score")).filter_map(text => text.to_int())
}

// The heading, and what a screen reader finds in each slot.
pub fn slots(tab: BrowserTab) -> Text {
  combs = List.filled_by(tab.count(css(".slot")), step => {
    name = tab.name_of(css(".slot:nth-child({step + 1})"))
    Text(name.strip_prefix("Pass {step + 1}: ") else panic("it doesn't name its pass"))
  })

  "{tab.texts(css(".draft h2")).join("")}: {combs.join(", ")}"
}

// Turns up a recipe that has to be face down.
pub fn turned_up(tab: BrowserTab, name: Str) -> Text {
  expect tab.count(css(".slot")) == 0 and tab.is_disabled("Call it!")
  tab.click("Show {name}’s recipe")
  slots(tab)
}

pub fn second_tab() -> BrowserTab {
  tab = open_tab("/")
  tab.click("Resume your game")
  tab
}

pub fn stored_game(tab: BrowserTab) -> Record {
  json.decode<Record>(tab.stored(:local, "game") else panic("nothing is saved"))
}

pub fn labels_of(recipe: [Pass]) -> List<Text> { recipe.map(pass => pass.label()) }

pub fn passes_of(recipe: [Text]) -> List<Pass> {
  every_comb = Level.all.flat_map(level => level.rack())
  recipe.map(
    label => every_comb.first_where(pass => pass.label() == label) else panic("no such comb")
  )
}

// Whether the ink is at rest, and its first drop is the first of these, combed by just this recipe.
pub fn shows_ink(tab: BrowserTab, round_drops: [Drop], recipe: [Text]) -> Bool {
  (drop, passes) = (round_drops[0], passes_of(recipe))
  drawn(tab, ".satin .band:first-child")
    .all(place => uncomb(passes, place).distance(drop.center).is_near(F64(drop.radius), 1.0))
}

// The events of a game whose first rounds were each won on the first turn.
pub fn rounds_won(count: Int) -> List<Event> {
  var played = Game(seed, 1), events = List<Event>()
  for _ in 0..count {
    events.extend([:played(:call(played.round.puzzle.secret)), :next_round])
    expect played.play(:call(played.round.puzzle.secret)) and played.next_round()
  }

  events
}

// The same, for a table that takes turns to comb. Anyone who has combed so far set what was dealt.
pub fn taking_turns(names: [Text], rivals: List<Rival> = [], won: Int = 1) -> Record {
  var saved = Record { seed, players: seating(names, rivals), takes_turns: true }
  for event in rounds_won(won) {
    if event is :played(:call(secret)) and saved.replay()?.is_combing == true {
      saved.events.push(:set_pattern(secret))
    }

    saved.events.push(event)
  }

  saved
}

// What `seed` deals in this round.
pub fn puzzle_of(level: Level) -> Puzzle {
  saved = Record { seed, players: seating([""], []), events: rounds_won(Int(level)) }
  (saved.replay() else panic("it was refused")).round.puzzle
}

// Finds the silk at a speck of the round drops from their radii, without any outline.
pub fn silk_at(round_drops: [Drop], speck: Point) -> Int? {
  drop = try round_drops.first_where(drop => speck.distance(drop.center) < F64(drop.radius))
  depth = 1.0 - speck.distance(drop.center) / F64(drop.radius)
  drop.silks[(depth * F64(drop.silks.size)).floor().to_int_clamped(0, drop.silks.size - 1)]
}

// Sews a thread or moves on from a result, if either can be done.
pub fn carry_on(tab: BrowserTab) {
  if tab.is_visible("Sew pass 1") { sew_from_middle(tab, 1) }
  for button in ["Back to the feathers", "Next round"] {
    if tab.is_visible(button) { tab.click(button) }
  }
}
