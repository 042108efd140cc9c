// The recipe that was called, with a slider to run it by hand once it has played.
import ../rules/combs { whole }
import ../state/rewind
import ../state/screen
import ./swatch { Swatch }

pub view Replay() {
  live passes = rewind.recipe.size

  <section class="replay">
    <h2>
      if screen.phase == :won { "The recipe" } else { "The call" }
    </h2>
    <ol>
      for step, pass in rewind.recipe key step {
        <li aria-label={pass.label()} aria-current={rewind.step == step}>
          <Swatch pass={pass}/>
          <strong class="verdict">"Pass {step + 1}{verdict(@passes - 1 - step)}"</strong>
        </li>
      }
    </ol>
    if screen.phase != :calling {
      <label class="aside">
        "Run the combs by hand"
        <input
          type="range"
          min="0"
          max={@passes * whole}
          step="20"
          value={rewind.progress}
          on.input={rewind.scrub(value)}
        />
      </label>
    }
  </section>
}

// `undone_first` is how many passes were run backward before this one.
fn verdict(undone_first: Int) -> Str {
  :tangled(_, tangle) = screen.phase else return ""
  if undone_first < tangle.lifted {
    " lifted"
  } else if undone_first == tangle.lifted {
    " snagged"
  } else {
    ""
  }
}
