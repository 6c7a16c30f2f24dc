// The eight verdicts that a set of results points to, each marked right, open or wrong.
import icons { Icon }
import ../rules/theory { Theory }
import ../rules/verdicts { Grade, given_verdict, grade, questions }
import ../rules/world { World }
import ./question_labels { QuestionLabel }

pub view Conclusion(world: World, theory: Theory) {
  <ul class="cards">
    for question in questions key question {
      given = grade(world, theory, question)
      <li>
        <QuestionLabel question={question}/>
        <p class="answer">{given_verdict(theory, question)?.label() else "Can't tell"}</p>
        <p class="grade {given.name}"><Icon name={icon_for(given)}/>{given.label}</p>
      </li>
    }
  </ul>
}

pub table icon_for(given: Grade) -> icons.Drawing {
  :right => icons.check
  :open  => icons.circle_question_mark
  :wrong => icons.x
}
