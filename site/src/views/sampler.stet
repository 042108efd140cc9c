// The lobby's hoop, which shows the idea of the game by uncombing a pattern and combing it again.
import random
import ../picture/marbling { Marbling }
import ../rules/combs { Pass }
import ../rules/drops { scatter }
import ../state/rewind
import ./cloth { Cloth }

const showings = 3

const recipe: List<Pass> = [
  Pass { teeth: :close, motion: :zigzag, heading: :down },
  Pass { teeth: :close, motion: :pull, heading: :right },
  Pass { teeth: :wide, motion: :wave, heading: :down },
]

fn sample() -> Marbling {
  var rng = random.new(4)
  Marbling { drops: scatter(edit rng), combed_by: recipe }
}

pub view Sampler() {
  live pattern = sample()

  task demonstrate {
    if rewind.prefers_stillness() { return }
    for _ in 0..showings {
      await sleep(4s)
      await rewind.play(recipe)
      await sleep(2s)
      await rewind.play_to(0)
    }
  }

  <div class="hoop" role="img" aria-label="Marbled feathers, embroidered in a hoop">
    <Cloth pattern={@pattern} level={:kingfisher}/>
  </div>
}
