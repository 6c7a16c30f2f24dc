// Marks a theory's eight verdicts against the truth, whether it's a lab's or the player's.
import ./debrief { right_verdicts }
import ./equipment { Treatment }
import ./theory { Theory }
import ./world { World }

// What a verdict is about.
pub type Question = role(Treatment) | sunny

pub const questions: List<Question> =
  Treatment.all.map(treatment => Question.role(treatment)) + [Question.sunny]

claim every question: Question { questions.count(listed => listed == question) == 1 }

pub table Grade | label: Str {
  right         | "Right"
  open          | "Open"
  wrong         | "Wrong"
}

pub type Outcome = solved | unsure | misled

pub fn grade(world: World, theory: Theory, question: Question) -> Grade {
  claim match question {
    :role(treatment) => {
      (result == :open) == (theory.role_of(treatment) is none)
        and (result == :right) == (theory.role_of(treatment) == world.role_of(treatment))
    }
    :sunny => {
      (result == :open) == (theory.sunny is none)
        and (result == :right) == (theory.sunny == world.sunny)
    }
  }

  match question {
    :role(treatment) => mark(theory.role_of(treatment), world.role_of(treatment))
    :sunny => mark(theory.sunny, world.sunny)
  }
}

fn mark<T: Equal>(said: T?, truth: T) -> Grade {
  match said {
    none => :open
    some(answer) => if answer == truth { :right } else { :wrong }
  }
}

pub fn outcome(world: World, theory: Theory) -> Outcome {
  claim (result == :misled) == (any question: Question { grade(world, theory, question) == :wrong })

  // A lab solves the reef just when a player who said the same would get full marks.
  claim (result == :solved) == (right_verdicts(world, theory) == 8)

  if questions.any(question => grade(world, theory, question) == :wrong) { return :misled }
  if questions.any(question => grade(world, theory, question) == :open) { :unsure } else { :solved }
}

// The verdicts that the results got right, and the player got wrong or left open.
pub fn overlooked(world: World, results: Theory, said: Theory) -> List<Question> {
  questions.filter(question => {
    grade(world, results, question) == :right and grade(world, said, question) != :right
  })
}
