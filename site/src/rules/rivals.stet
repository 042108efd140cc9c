// The computer players. All that they're ever given is Evidence, which has no secret in it.
import json { Json }
import random { Rng }
import ./clues { Clue, Evidence, Eye, sew }
import ./combs { Pass }
import ./drops { any_spot }
import ./levels { could_be_secret, recipes }
import ./point { Point, hoop_radius }
import ./round { Move }

// A rival will call once it's down to `nerve` recipes, and weighs `ideas` questions before it asks.
pub table Rival | label: Str | blur: Int | reads_gaps: Bool | nerve: Int | ideas: Int {
  wren          | "Wren"     | 1500      | false            | 3          | 1
  heron         | "Heron"    | 700       | false            | 1          | 8
  magpie        | "Magpie"   | 700       | true             | 2          | 8
}

pub Rival is Json

// After this many clues a rival will risk one more recipe, so that no round drags on.
const patience = 8

// A rival weighs a question against no more than this many of its suspects.
const imagination = 16

// This is how Magpie supposes that everyone else reads a thread.
const plain_eye = Eye { blur: 700, reads_gaps: false }

data Question { needle: Point, step: Int }

fn Rival.eye(self) -> Eye { Eye { blur: @blur, reads_gaps: @reads_gaps } }

// The recipes that this rival can't rule out.
pub fn Rival.suspects(self, evidence: Evidence) -> List<List<Pass>> {
  // Whatever could be the secret, for all that's public, is a suspect.
  claim every recipe: List<Pass> {
    if could_be_secret(recipe, evidence.rack, evidence.passes)
        and every clue in evidence.clues { clue.is_true_of(recipe) } {
      result.has(recipe)
    }
  }

  sift(recipes(evidence.rack, evidence.passes), evidence.clues, @eye())
}

fn sift(possible: [List<Pass>], seen: [Clue], eye: Eye) -> List<List<Pass>> {
  // A recipe that all the clues are true of is never ruled out.
  claim every recipe in possible {
    if every clue in seen { clue.is_true_of(recipe) } { result.has(recipe) }
  }

  possible.filter(recipe => seen.all(clue => eye.allows(clue, recipe)))
}

pub fn Rival.choose(self, evidence: Evidence, edit rng: Rng) -> Move {
  claim if result is :call(recipe) {
    could_be_secret(recipe, evidence.rack, evidence.passes)
      and every clue in evidence.clues { @eye().allows(clue, recipe) }
  }

  // It never throws points away on a call that the table has already seen tangle.
  claim every clue in evidence.clues {
    if clue is :tangle(tangle) { result != :call(tangle.call) }
  }

  claim if evidence.passes > 0 and result is :ask(_, step) { 0 <= step < evidence.passes }

  suspects = @suspects(evidence)
  if @dares(suspects.size, evidence) {
    return :call(rng.choice(suspects) else panic("the clues contradict each other"))
  }

  imagined = rng.sample(suspects, min(suspects.size, imagination))
  prove every recipe in imagined { recipe.size == evidence.passes }
  var questions = List<Question>()
  for _ in 0..@ideas { questions.push(any_question(imagined, edit rng)) }

  best = questions.max_by(question => @worth(question, imagined)) else panic("a rival has no ideas")
  :ask(best.needle, best.step)
}

fn Rival.dares(self, suspects: Int, evidence: Evidence) -> Bool {
  // Heron likes to check its work, so it waits for a clue more than there are passes.
  if self == :heron and evidence.clues.size <= evidence.passes { return false }
  suspects <= @nerve + evidence.clues.size / patience
}

// A question about one of the passes on which the suspects disagree, or else about the last.
fn any_question(suspects: [List<Pass>], edit rng: Rng) -> Question {
  claim suspects[0].is_empty() or 0 <= result.step < suspects[0].size

  first = suspects[0]
  steps = List.filled_by(first.size, step => step)
  open = steps.filter(step => suspects.any(other => other[step] != first[step]))
  step = rng.choice(open) else (first.size - 1)
  Question { needle: any_spot(edit rng, 0.65 * F64(hoop_radius)), step }
}

// Most rivals want the answer to leave little doubt. Magpie wants to leave the others in doubt too.
fn Rival.worth(self, question: Question, suspects: [List<Pass>]) -> Int {
  own_doubt = doubt(question, suspects, @eye())
  if self == :magpie { doubt(question, suspects, plain_eye) - 2 * own_doubt } else { -own_doubt }
}

// How many pairs of suspects the answer would fail to tell apart.
fn doubt(question: Question, suspects: [List<Pass>], eye: Eye) -> Int {
  suspects.sum(truth => {
    answer = Clue.thread(sew(truth, question.needle, question.step))
    suspects.count(other => eye.allows(answer, other))
  })
}
