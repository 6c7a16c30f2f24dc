// How each of the eight questions is shown, wherever it's asked or answered.
import icons { Icon }
import ../rules/verdicts { Question }
import ./marks { Mark }

pub view QuestionLabel(question: Question) {
  match question {
    :role(treatment) => <b><Mark treatment={treatment}/>{treatment.label}</b>
    :sunny => <b class="sun"><span class="mark"><Icon name={icons.sun}/></span>"Sunny shelf"</b>
  }
}

// As it reads inside a sentence.
pub fn question_name(question: Question) -> Text {
  match question {
    :role(treatment) => treatment.label
    :sunny => "the sunny shelf"
  }
}

// The class that gives a question's card its color.
pub fn tint_of(question: Question) -> Literal {
  match question {
    :role(treatment) => treatment.name
    :sunny => "sun"
  }
}
