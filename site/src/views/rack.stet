// The rack of combs, and the slots in which a recipe is put together.
import ../picture/marbling { path_through }
import ../picture/tracks { stripe, teeth, track }
import ../rules/combs { Heading, Motion, Pass }
import ../state/drafting
import ../state/hand
import ../state/screen
import ../state/session
import ../words

table arrow(motion: Motion, heading: Heading) -> Str {
  :zigzag | :down or :up => "⇅"
  :zigzag | _            => "⇄"
  _       | :down        => "↓"
  _       | :up          => "↑"
  _       | :right       => "→"
  _       | :left        => "←"
}

fn hint() -> Str {
  pass = hand.chalked else return "Pick up a comb to chalk its tracks on the hoop."
  if screen.is_in_tray { return "Ink goes furthest under a tooth." }
  for entry in session.current.round.log {
    if entry.clue is :thread(thread) and thread.could_follow(pass.heading) {
      return "A thread that fits ends in the middle of its ring."
    }
  }

  "No thread runs this comb’s way yet."
}

pub view Rack(rack: List<Pass>) {
  <section aria-label="The rack">
    <header>
      <h2>"The rack"</h2>
      <p class="aside">{hint()}</p>
    </header>
    for row, passes in rack.chunks(rack.size / 2) key row {
      <div class="shelf">
        for pass in passes key pass.label() {
          <button
            class="plain comb"
            aria-label={pass.label()}
            aria-pressed={hand.held == pass}
            on.click={hand.pick_up(pass)}
            on.pointerenter={hand.hover(pass)}
            on.pointermove={hand.move_on(pass)}
            on.pointerleave={hand.hover(none)}
          >
            <Swatch pass={pass}/>
          </button>
        }
      </div>
    }
  </section>
}

fn advice() -> Text {
  step = drafting.uncrossed else return "Each pass crosses the last, and none repeats."
  "Passes {step + 1} and {step + 2} don’t cross, so this can’t win."
}

pub view DraftShelf(seat: Int) {
  live owner = session.player(seat)
  live title = if session.is_shared { words.whose_recipe(@owner) } else { "Your recipe" }

  <SlotShelf title={@title} advice={advice()} is_warning={drafting.uncrossed is not none}>
    if drafting.draft is some(draft) {
      for step in 0..drafting.passes {
        <Slot key={seat} step={step} comb={draft.get(step)} on.use={drafting.use_slot(step)}/>
      }
    } else {
      <button
        class="plain face-down"
        style.grid-column-end="span {drafting.passes}"
        on.click={drafting.show()}
      >
        {words.show_recipe(@owner)}
      </button>
    }
    <ShelfButton disabled={not drafting.can_call} on.click={drafting.make_call()}>
      "Call it!"
    </ShelfButton>
  </SlotShelf>
}

pub view SlotShelf(title: Str, advice: Str, is_warning: Bool = false, children: view()) {
  <section class="draft" aria-label={title} tabindex="-1">
    <header>
      <h2>{title}</h2>
      <p class="aside" class.hopeless={is_warning} aria-live="polite">{advice}</p>
    </header>
    <div class="shelf">children()</div>
  </section>
}

pub view ShelfButton(children: view(), ...button) {
  <button class="primary call" ...>children()</button>
}

pub view Slot(step: Int, comb: Pass?, on.use) {
  live contents = comb.map(pass => pass.label()) else "empty"

  <button
    class="plain slot"
    class.comb={comb is not none}
    class.inviting={hand.held is not none}
    aria-label="Pass {step + 1}: {@contents}"
    on.click={on.use()}
  >
    <span class="ordinal">"{step + 1}"</span>
    if comb is some(pass) {
      <Swatch pass={pass}/>
    } else if hand.held is not none {
      "Lay it here"
    } else {
      "Empty"
    }
  </button>
}

// What a pass does to straight stripes of ink, with its name.
pub view Swatch(pass: Pass) {
  <svg viewBox="-4900 -4900 9800 9800" aria-hidden="true" fill="none" stroke-linejoin="round">
    for tooth in teeth(pass) {
      <path d={path_through(track(pass, tooth))} stroke="#b39a6c" stroke-width="200"/>
    }
    <path d={path_through(stripe(pass, -1400))} stroke="#27407c" stroke-width="520"/>
    <path d={path_through(stripe(pass, 1400))} stroke="#b5392c" stroke-width="520"/>
  </svg>
  <span class="caption">
    "{pass.teeth.label} " <span>"{pass.motion.name} {arrow(pass.motion, pass.heading)}"</span>
  </span>
}
