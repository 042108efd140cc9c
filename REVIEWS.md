# Reviews

Nothing below is still open. Both bugs are fixed, a call's result is brought into sight, and every
thread is announced. The owner has settled the other questions: those things stay as they are.

## 2027-01-08, at 1253181

One bug was found. It's in saving, and none was found in the marks, the scores or the threads.

### Bug: after one failed save, a tab wipes out what other tabs have saved

**Input.** Ada alone, seed 9, round 1, open in tab A.

1. Fill the site's storage, and sew pass 1 in A. It says "Your changes couldn't be saved on this
   device." Then free the storage.
2. Open tab B and resume. Win rounds 1 and 2 on their first turns, and go on to round 3 with 25
   points. All of that is saved.
3. Go back to A, and sew pass 2.

In a page test, step 1 is `set_storage_full(true)`, the thread, and `set_storage_full(false)`.

**The right answer.** The move is refused, A goes to the menu, and B's game stays saved. README.md
says "If another tab has played since, a move is refused", and "An unfinished game isn't lost". That
is what happens if A's save in step 1 succeeds.

**What it did.** The move was accepted with no warning, and the saved game became A's two threads. A
reload and a resume of B gave round 1 and 0 points. It's the same whether A was awake, frozen or
brought back by the Back button.

The same failed save also led to these:

- If B begins a new game and moves in it, A's next move replaces that game.
- "Menu" and "Resume your game" in A bring back A's round 1, and not B's round 3.
- If the save that failed was a new game's, "Start a new game" in A replaces B's unfinished game
  without asking.
- If it was a comb's, among friends, then a recipe that Bo lays in B is missing from his slots after
  a resume in A. Here nothing is overwritten, and A's notice stays up.

### For the owner to decide

- **Should a game with no moves count as unfinished?** Lay a whole recipe in round 1, go to the menu
  and start a new game. The menu offers "Resume your game", but the game and recipe are replaced
  without asking. A test shows that this is meant, but it dates from before recipes were kept.
- **Should a save that can't be read get a message?** With its text cut short, the menu offers no
  resume and says nothing, and a new game doesn't ask. The text is kept under another key. A save
  that can be read, but breaks the rules, does get a message and a question.
- **Are the two losses that README.md admits acceptable?** Both happen. Killing the browser just
  after three threads lost all three. Two tabs that sewed in the same millisecond both had their
  moves accepted, six times out of six, though only one can be kept.
- **Should a tab that's behind say that it isn't saving combs?** They go into the slots as usual,
  with no message, and aren't saved.

### What was tried

All but the last of these used the built page in Chromium. No real phone or screen reader was tried.

- Six whole games of random play on seed 9, with one to four seats, rivals, combers and reloads.
  About 15,000 readings of marks, scores, slots and clues agreed with a separately written model.
- Double clicks and taps, a held Enter, the keyboard alone, a reload or "How to play" during a call,
  "Look again" during a rival's turn, the slider, and moving combs in practice.
- Two tabs moving, laying and combing, with full storage, damaged saves and a frozen tab.
- Names with markup, emoji, Hebrew, only a space or twelve W's. Windows from 320 to 1920 wide, a phone
  on its side, dark mode, and threads from the rim.
- Round 5 with up to 600 threads from one spot. A resume took 0.3 s with none, and 2.8 s with 600.
- 846 patterns, on the six deals of 3,000 that show the fewest whole drops. None had a second answer.

## 2027-01-08, at 8e554e9

This looked where the review above didn't: at the picture, touch screens and browser settings. One
small bug was found. The code hasn't changed, so the bug above is still open, and is the worse one.

### Bug: a clue's line that's tapped or focused can fail to bring its thread to the front

**Input.** Ada alone, seed 9, round 5, on a touch screen of 390 by 844. Sew passes 1, 2 and 3 from the
middle of the hoop. Pass 3's arrowhead lies over pass 2's.

1. Tap "Pass 2: 25 mm down, swaying". Its thread comes to the front, and the others fade.
2. Scroll a little, with the finger starting on any thread's words. The thread goes back.
3. Tap pass 2's line again.

**The right answer.** Pass 2's thread comes to the front. README.md says "Point at a clue's line, or
focus it, to bring its thread in front of the others", and that's the only way to see a covered
arrowhead.

**What it did.** The line was highlighted and had the focus, but its thread stayed behind, and the
others didn't fade. More taps didn't help, until another line had been tapped. Just tapping the line
twice does the same, with no scrolling. Nothing is lost or scored wrongly.

It also fails without a touch screen, at 1280 by 900:

- Tab to pass 2's line, and move the mouse across pass 3's line to the hoop. Pass 2's line still has
  the focus, but its thread has gone back. Clicking the line and then moving off it does the same.
- Point at the name or the mark on pass 2's line. The line is highlighted, but no thread comes forward.

### For the owner to decide

- **Should a phone scroll to a call's result?** Ada and Bo, seed 9, round 5, at 390 by 664. Scroll just
  far enough to lay the right recipe, and call it. "Ada won the game, with 45 points." and the scores
  are wholly behind the hoop until you scroll up. "Play again" is in sight, and replaces the game.
  A round's win and a tangle can be hidden too. How much is hidden depends on the size and the scroll.
- **Should the picture make room for chalk rings?** It shrinks for threads, but not for their rings.
  Seed 9, round 2, at 1280 by 900: sew pass 3 from 28 mm right of the middle and 95 mm up, and hold
  close pull up. Its ring is off the top of the window. A ring that fits always has room.
- **Should a screen reader be told of a rival's thread?** With Ada and Heron, the only live text after
  Heron sews is "Ada’s turn" and its prompt. The thread has to be looked for in the list.
- **Should high contrast be supported?** With dark forced colors, the held comb's name is white on
  pale yellow, and can hardly be read.

### What was tried

All but the last of these used the built page in Chromium. Touch and forced colors were emulated, and
no real phone or screen reader was tried.

- The ink's bands against a separately written model, at 600 spots a picture, in all five rounds of
  seed 9 and a set pattern of four fine combs. Patterns agreed at 98% of spots or more. Tangles agreed
  at 97% or more, except 90% in round 5, where the bands are thinnest. Every win gave true circles.
- 24 taps, many at the rim of a shrunken picture. Each needle was within 0.5 mm of the tap, and each
  thread ended within 0.05 mm of the model's.
- A tangle of eight combs, all of them fine. The call took 9 s, or 13 s on a processor slowed fourfold.
- Storage that's blocked outright, a failed save of only the game or only a recipe, and saving again
  once there's room. In one tab, nothing was lost.
- Double presses at 12 window sizes, where the first press puts "Call it!", "Start combing" or a slot
  under the pointer. The second press was always dropped.
- Hiding the tab during a call, closing the rules by Escape or the backdrop on a rival's turn, names
  with quotes and backslashes, and removing a friend in the middle of typing Japanese.
- Each rival alone against a comber, on 40 deals of each round. All 600 rounds were finished, and the
  longest took Wren 51 clues.
