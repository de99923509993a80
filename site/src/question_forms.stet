// The forms that add a question to the draft, and reword one.
import drafts
import editing { Draft }
import icons { Icon }
import extra/sortable { Sortable }
import widgets/toasts
import ../../share/question_form { QuestionForm }
import ../../share/tree { Question, max_answers }
import ../../src/drafting
import ./layout { Field }

pub view NewQuestionForm(form_key: Str, on.add: QuestionForm) {
  var draft = Draft<QuestionForm>.blank().preset((edit new) => {
    for id in 0..2 { new.answers.add().id.set(id) }
  })

  <form
    edits={edit @draft}
    key={form_key}
    on.submit={
      await on.add(form)
      form.reset()
    }
  >
    <QuestionFields question={edit @draft}/>
    <drafts.Autosave name="new question {form_key}"/>
    <footer><button class="primary">"Add question"</button></footer>
  </form>
}

pub view QuestionEditor(question: Question) {
  var draft = Draft.of(QuestionForm(question))

  <form
    edits={edit @draft}
    key={question.id}
    on.submit={
      await Server.drafting.reword(question.id, form)
      toasts.show("Saved to the draft.", kind: :success)
    }
  >
    <QuestionFields question={edit @draft}/>
    <small class="muted">"Publishing new words starts a fresh count. The old count is kept."</small>
    <drafts.Autosave name="question {question.id}"/>
    <footer><button class="primary">"Save question"</button></footer>
  </form>
}

view QuestionFields(edit question: Draft<QuestionForm>) {
  live ids = @question.answers.filter_map(answer => answer.id.value())

  fn move_answer(move: sortable.Move<Int>) {
    moved = @question.answers.remove(move.from.index)
    @question.answers.insert(move.to.index, moved)
  }

  <Field label="Question" value={edit @question.text} required/>
  <div><label>"Hint (optional)" <textarea value={edit @question.hint}></textarea></label></div>
  <fieldset>
    <legend>"Answers"</legend>
    <Sortable
      class="answer-rows"
      items={@ids}
      id={id => id}
      name={_ => "answer"}
      label="Answers"
      by_handle_only={true}
      on.move={move_answer(value)}
    >
      view row(id) {
        i = @ids.find(id) else return
        <div class="answer-field">
          <input aria-label="Answer {i + 1}" value={edit @question.answers[i].label} required/>
        </div>
        <button
          type="button"
          class="ghost icon"
          aria-label="Remove answer {i + 1}"
          disabled={@ids.size <= 2}
          on.click={_ = @question.answers.remove(i)}
        >
          <Icon name={icons.x}/>
        </button>
      }
    </Sortable>
    <div>
      <button
        type="button"
        class="ghost small"
        disabled={@ids.size >= max_answers}
        on.click={@question.answers.add().id.set(Random.below(1 << 50))}
      >
        <Icon name={icons.plus}/>"Add an answer"
      </button>
    </div>
  </fieldset>
}
