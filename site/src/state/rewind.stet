// A recipe that's being run backward in the hoop, or forward again.
import math { pi }
import ../rules/combs { Pass, whole }
import ../rules/point { nearest }

const milliseconds_per_pass = 1700.0

pub var recipe: List<Pass> = []

// This goes up by `whole` for each pass that's been run backward.
pub var progress = 0

var is_playing = false
pub live is_at_end = @progress == @recipe.size * whole
pub live is_moving = @is_playing or scrub.running

// The step whose comb is partway across the hoop.
pub live step: Int? = if @progress % whole == 0 {
  none
} else {
  @recipe.size - 1 - @progress / whole
}

pub fn show(passes: [Pass]) {
  @recipe = passes
  @progress = passes.size * whole
  @is_playing = false
}

pub fn clear() { show([]) }

pub fn play(passes: [Pass]) {
  @recipe = passes
  @progress = 0
  await play_to(@recipe.size)
}

// Runs the combs either way, a pass at a time, until this many are undone.
pub fn play_to(undone: Int) {
  @is_playing = true
  while @progress != undone * whole {
    await sleep(300ms)
    await glide((undone * whole - @progress).clamp(-whole, whole))
  }

  @is_playing = false
}

fn glide(change: Int) {
  from = @progress
  if prefers_stillness() {
    await sleep(1s)
    @progress = from + change
    return
  }

  started = await Window.next_frame()
  var share = 0.0
  while share < 1.0 {
    share = min(1.0, (await Window.next_frame() - started) / milliseconds_per_pass)
    @progress = from + nearest(F64(change) * (1.0 - (share * pi).cos()) / 2.0)
  }
}

pub fn prefers_stillness() -> Bool { Window.matches_media("(prefers-reduced-motion: reduce)") }

// The stitches are only laid again once the slider has come to rest.
pub action scrub(to: Int) {
  restart if running

  @progress = to.clamp(0, @recipe.size * whole)
  await sleep(300ms)
}
