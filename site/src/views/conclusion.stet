// The eight verdicts that a set of results points to, each marked right, open or wrong.
import icons { Icon }
import ../rules/theory { Theory }
import ../rules/verdicts { Grade, Question, grade, questions }
import ../rules/world { World }
import ./marks { Mark }

pub view Conclusion(world: World, theory: Theory) {
  <ul class="cards">
    for question in questions key question {
      given = grade(world, theory, question)
      <li>
        <QuestionLabel question={question}/>
        <p class="answer">{answer_to(question, theory) else "Can't tell"}</p>
        <p class="grade {given.name}"><Icon name={icon_for(given)}/>{given.label}</p>
      </li>
    }
  </ul>
}

pub view QuestionLabel(question: Question) {
  match question {
    :role(treatment) => <b><Mark treatment={treatment}/>{treatment.label}</b>
    :sunny => <b class="sun"><span class="mark"><Icon name={icons.sun}/></span>"Sunny shelf"</b>
  }
}

// As it reads inside a sentence.
pub fn question_name(question: Question) -> Text {
  match question {
    :role(treatment) => treatment.label
    :sunny => "the sunny shelf"
  }
}

fn answer_to(question: Question, theory: Theory) -> Str? {
  match question {
    :role(treatment) => theory.role_of(treatment)?.label
    :sunny => theory.sunny?.label
  }
}

pub table icon_for(given: Grade) -> icons.Drawing {
  :right => icons.check
  :open  => icons.circle_question_mark
  :wrong => icons.x
}
