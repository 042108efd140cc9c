# Reviews

## 2027-01-08, at 1253181

One bug was found. It's in saving, and none was found in the marks, the scores or the threads.

### Bug: after one failed save, a tab wipes out what other tabs have saved

**Input.** Ada alone, seed 9, round 1, open in tab A.

1. Fill the site's storage, and sew pass 1 in A. It says "Your changes couldn't be saved on this
   device." Then free the storage.
2. Open tab B and resume. Win rounds 1 and 2 on their first turns, and go on to round 3 with 25
   points. All of that is saved.
3. Go back to A, and sew pass 2.

In a page test, step 1 is `set_storage_full(true)`, the thread, and `set_storage_full(false)`.

**The right answer.** The move is refused, A goes to the menu, and B's game stays saved. README.md
says "If another tab has played since, a move is refused", and "An unfinished game isn't lost". That
is what happens if A's save in step 1 succeeds.

**What it did.** The move was accepted with no warning, and the saved game became A's two threads. A
reload and a resume of B gave round 1 and 0 points. It's the same whether A was awake, frozen or
brought back by the Back button.

The same failed save also led to these:

- If B begins a new game and moves in it, A's next move replaces that game.
- "Menu" and "Resume your game" in A bring back A's round 1, and not B's round 3.
- If the save that failed was a new game's, "Start a new game" in A replaces B's unfinished game
  without asking.
- If it was a comb's, among friends, then a recipe that Bo lays in B is missing from his slots after
  a resume in A. Here nothing is overwritten, and A's notice stays up.

### For the owner to decide

- **Should a game with no moves count as unfinished?** Lay a whole recipe in round 1, go to the menu
  and start a new game. The menu offers "Resume your game", but the game and recipe are replaced
  without asking. A test shows that this is meant, but it dates from before recipes were kept.
- **Should a save that can't be read get a message?** With its text cut short, the menu offers no
  resume and says nothing, and a new game doesn't ask. The text is kept under another key. A save
  that can be read, but breaks the rules, does get a message and a question.
- **Are the two losses that README.md admits acceptable?** Both happen. Killing the browser just
  after three threads lost all three. Two tabs that sewed in the same millisecond both had their
  moves accepted, six times out of six, though only one can be kept.
- **Should a tab that's behind say that it isn't saving combs?** They go into the slots as usual,
  with no message, and aren't saved.

### What was tried

All but the last of these used the built page in Chromium. No real phone or screen reader was tried.

- Six whole games of random play on seed 9, with one to four seats, rivals, combers and reloads.
  About 15,000 readings of marks, scores, slots and clues agreed with a separately written model.
- Double clicks and taps, a held Enter, the keyboard alone, a reload or "How to play" during a call,
  "Look again" during a rival's turn, the slider, and moving combs in practice.
- Two tabs moving, laying and combing, with full storage, damaged saves and a frozen tab.
- Names with markup, emoji, Hebrew, only a space or twelve W's. Windows from 320 to 1920 wide, a phone
  on its side, dark mode, and threads from the rim.
- Round 5 with up to 600 threads from one spot. A resume took 0.3 s with none, and 2.8 s with 600.
- 846 patterns, on the six deals of 3,000 that show the fewest whole drops. None had a second answer.
