// Marks a theory's eight verdicts against the truth, whether it's a lab's or the player's.
import ./equipment { Shelf, Treatment }
import ./theory { Theory }
import ./world { Role, World }

// What a verdict is about.
pub type Question = role(Treatment) | sunny

pub const questions: List<Question> =
  Treatment.all.map(treatment => Question.role(treatment)) + [Question.sunny]

claim every question: Question { questions.count(listed => listed == question) == 1 }

// An answer to a question.
pub type Verdict = role(Role) | sunny(Shelf)

pub fn Verdict.label(self) -> Str {
  match self {
    :role(role) => role.label
    :sunny(shelf) => shelf.label
  }
}

// This is none if the theory leaves the question open.
pub fn given_verdict(theory: Theory, question: Question) -> Verdict? {
  match question {
    :role(treatment) => Verdict.role(try theory.role_of(treatment))
    :sunny => Verdict.sunny(try theory.sunny)
  }
}

pub fn true_verdict(world: World, question: Question) -> Verdict {
  match question {
    :role(treatment) => :role(world.role_of(treatment))
    :sunny => :sunny(world.sunny)
  }
}

pub fn open_verdicts(theory: Theory) -> Int {
  questions.count(question => given_verdict(theory, question) is none)
}

pub table Grade | label: Str {
  right         | "Right"
  open          | "Open"
  wrong         | "Wrong"
}

pub type Outcome = solved | unsure | misled

pub fn grade(world: World, theory: Theory, question: Question) -> Grade {
  claim match question {
    :role(treatment) => {
      (result == :open) == (theory.role_of(treatment) is none)
        and (result == :right) == (theory.role_of(treatment) == world.role_of(treatment))
    }
    :sunny => {
      (result == :open) == (theory.sunny is none)
        and (result == :right) == (theory.sunny == world.sunny)
    }
  }

  verdict = given_verdict(theory, question) else return :open
  if verdict == true_verdict(world, question) { :right } else { :wrong }
}

pub fn right_verdicts(world: World, theory: Theory) -> Int {
  // Full marks go to the true theory, and to no other.
  spec has_every_role = every each: Treatment { theory.role_of(each) == world.role_of(each) }
  claim 0 <= result <= 8
  claim (result == 8) == (has_every_role and theory.sunny == world.sunny)

  questions.count(question => grade(world, theory, question) == :right)
}

pub fn outcome(world: World, theory: Theory) -> Outcome {
  claim (result == :misled) == (any question: Question { grade(world, theory, question) == :wrong })

  // A lab solves the reef just when a player who said the same would get full marks.
  claim (result == :solved) == (right_verdicts(world, theory) == 8)

  if questions.any(question => grade(world, theory, question) == :wrong) { return :misled }
  if questions.any(question => grade(world, theory, question) == :open) { :unsure } else { :solved }
}

// The verdicts that the results got right, and the player got wrong or left open.
pub fn overlooked(world: World, results: Theory, said: Theory) -> List<Question> {
  questions.filter(question => {
    grade(world, results, question) == :right and grade(world, said, question) != :right
  })
}
