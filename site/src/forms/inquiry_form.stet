// Takes down a relative's inquiry, or corrects one that's still open.
import router
import unicode
import ../desk
import ../rules/inquiry { Inquirer, Inquiry }
import ../rules/people { Details }
import ./details_fields { DetailsFields, Entered }
import ./form_dialog { FormDialog }

data Answers { inquirer: Inquirer, sought: Details }

pub view NewInquiry(inquirer: Inquirer = Inquirer { name: "" }, on.close) {
  fn save(answers: Answers) {
    id = desk.try_change(
      (edit register, stamp) => register.add_inquiry(answers.inquirer, answers.sought, stamp)
    ) else return
    on.close()
    router.push("/inquiries/{Int(id)}")
  }

  <InquiryForm
    key={inquirer.name}
    title="Take an inquiry"
    accept="Look for matches"
    first={Answers { inquirer, sought: Details {} }}
    on.save={save(value)}
    on.close={on.close()}
  />
}

pub view CorrectInquiry(asked: Inquiry, on.close) {
  // `asked` follows the register, and this stays as it was when the form was filled in from it.
  var seen = asked

  fn save(answers: Answers) {
    was = copy @seen
    is_saved = desk.change(
      (edit register, stamp) => register.correct_inquiry(
        was, answers.inquirer, answers.sought, stamp,
      )
    )
    if is_saved { on.close() }
  }

  <InquiryForm
    key={asked.id}
    title="Correct {asked.reference()}"
    accept="Save"
    first={Answers { inquirer: asked.inquirer, sought: asked.sought }}
    on.save={save(value)}
    on.close={on.close()}
  />
}

view InquiryForm(title: Str, accept: Str, first: Answers, on.save: Answers, on.close) {
  var inquirer = first.inquirer
  var entered = Entered.of(first.sought)
  var was_tried = false

  live answers = Answers { inquirer: trimmed(@inquirer), sought: @entered.finished() }
  live problem = problem_with(@answers)

  <FormDialog
    class="two-part"
    title={title}
    accept={accept}
    problem={if @was_tried { @problem } else { none }}
    on.accept={
      @was_tried = true
      if @problem is none { on.save(@answers) }
    }
    on.close={on.close()}
  >
    <div class="parts">
      <div class="stack" role="group" aria-labelledby="who-asks">
        <h3 id="who-asks">"Who is asking"</h3>
        <label>
          "Inquirer's name" <input maxlength="80" autocomplete="off" value={edit @inquirer.name}/>
        </label>
        <label>
          "They are the person's"
          <input
            maxlength="40"
            autocomplete="off"
            placeholder="sister, son, neighbor"
            value={edit @inquirer.relation}
          />
        </label>
        <label>
          "How to reach them"
          <input maxlength="80" autocomplete="off" value={edit @inquirer.contact}/>
        </label>
        <label>
          <input type="checkbox" checked={edit @inquirer.is_child}/>"The inquirer is under 18"
        </label>
        <p class="muted">
          "Leave out what they aren't sure of. A blank never counts against a match."
        </p>
      </div>
      <div class="stack" role="group" aria-labelledby="who-is-sought">
        <h3 id="who-is-sought">"Who they're looking for"</h3>
        <DetailsFields entered={edit @entered}/>
      </div>
    </div>
  </FormDialog>
}

fn trimmed(inquirer: Inquirer) -> Inquirer {
  Inquirer {
    ..inquirer,
    name: unicode.trim(inquirer.name),
    relation: unicode.trim(inquirer.relation),
    contact: unicode.trim(inquirer.contact),
  }
}

fn problem_with(answers: Answers) -> Text? {
  if answers.inquirer.name.is_empty() {
    return "Give the inquirer's name, since consent is for a named person."
  }

  if not answers.sought.has_name() {
    return "Give at least one name for the person they're looking for."
  }

  none
}
