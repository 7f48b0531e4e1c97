// Whether the answers on a form's screen differ from those that were last sent.
import ../../src/my_form { Answers, MyForm, Question }

// `entered` is the draft's value, or none if some part of it isn't valid.
pub helper unsent_changes(entered: Answers?, saved: MyForm) {
  // Words in a stand-in's field that aren't a colleague's name never reach the draft, so each field
  // reports when it has some.
  var unfinished_names = 0

  pub live are_any = @unfinished_names > 0
    or entered.map(it => as_shown(it, saved.questions)) != as_shown(saved.answers, saved.questions)

  pub fn begin_name() { @unfinished_names += 1 }
  pub fn end_name() { @unfinished_names -= 1 }
}

// Leaves out what makes no difference on the screen: the order of the ticks, a retired duty, and
// the choice for one that isn't ticked.
fn as_shown(answers: Answers, questions: [Question]) -> Answers {
  duties = questions.map(it => it.id).filter(id => answers.duties.has(id))
  handed = duties.filter_map(id => answers.handed.first_where(it => it.duty_id == id))
  Answers { ..answers, duties, handed }
}
