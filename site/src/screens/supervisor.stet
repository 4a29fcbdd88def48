// Every child's case, from the moment that the inquiry is taken.
import ../desk
import ../duplicates/notices { PairList }
import ../parts/case_row { CaseRow }
import ../parts/person_row { PersonRow }
import ../rules/families
import ../rules/progress { Case }
import ./shell { Shell }

view Supervisor() at "/supervisor" in Shell {
  live cases = desk.cases.filter(case => case.is_for_child())
  live alone = families.children_alone(desk.register)
  live pairs = desk.possible_duplicates.filter(pair => desk.register.is_for_supervisor(pair))

  <title>"Supervisor"</title>
  <header>
    <hgroup>
      <h1>"Children's cases"</h1>
      <p>
        "A case is a child's if either person is under 18, or if the one who was found might be."
      </p>
    </hgroup>
  </header>
  <CaseList
    class="deciding"
    title="Waiting for a supervisor"
    cases={@cases.filter(case => case.stage == :with_supervisor)}
    if_empty="No decision is waiting."
  />
  <PairList pairs={@pairs}/>
  <CaseList
    class="watching"
    title="Other children's cases"
    cases={@cases.filter(case => case.stage != :with_supervisor)}
    if_empty="There are no others."
  />
  <article class="card stack alone">
    <h2>"Children with no adult relative at their shelter"</h2>
    if @alone.is_empty() {
      <p class="muted">"No child on the register is alone."</p>
    } else {
      <ul class="list">
        for person in @alone { <PersonRow person={person}/> }
      </ul>
    }
  </article>
}

view CaseList(title: Str, cases: [Case], if_empty: Str, ...article) {
  <article class="card stack" ...>
    <h2>{title}</h2>
    if cases.is_empty() {
      <p class="muted">{if_empty}</p>
    } else {
      <ul class="list">
        for case in cases key case.inquiry.id { <CaseRow case={case}/> }
      </ul>
    }
  </article>
}
