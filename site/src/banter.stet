// What the rivals say. It's only chatter, and tells nothing of what they've worked out.
import ./rules/rivals { Rival }

pub type Mood = thinking | calling | tangled | winning

table remarks(rival: Rival, mood: Mood) -> List<Text> {
  :wren   | :thinking => ["Ooh, what does this bit do?", "That swirl is looking at me.", "Eeny, meeny, miny…", "I have a system. Nearly.", "Is it me? It’s me!"]
  :wren   | :calling  => ["I can feel it in my tail!", "Oh, why not?"]
  :wren   | :tangled  => ["Well, I think it’s prettier now.", "Oops. Nobody saw that."]
  :wren   | :winning  => ["It worked? It worked!", "I knew it all along. Mostly."]
  :heron  | :thinking => ["One does not hurry the water.", "Let us be methodical.", "I can stand here all day.", "Something stirs, just there.", "Measure twice, and comb once."]
  :heron  | :calling  => ["I believe I have waited long enough.", "Now."]
  :heron  | :tangled  => ["How very undignified."]
  :heron  | :winning  => ["Patience, you see.", "Thank you all for such helpful questions."]
  :magpie | :thinking => ["Don’t mind me.", "Such lovely clues, left lying about.", "Just a dull little question.", "Look over there a moment.", "One for sorrow, two for joy…"]
  :magpie | :calling  => ["I’ll be taking that.", "Watch closely, my dears."]
  :magpie | :tangled  => ["A decoy. Obviously.", "Somebody bent that comb."]
  :magpie | :winning  => ["Finders keepers.", "Shiny, and mine."]
}

// Each `occasion` picks the next remark, so that a rival doesn't repeat itself at once.
pub fn remark(rival: Rival, mood: Mood, occasion: Int) -> Text {
  choices = remarks(rival, mood)
  choices[occasion % choices.size]
}
