// Two records side by side, for someone to decide whether they're one person's.
import router
import widgets/toasts
import ../case/ledger { RecordsLedger }
import ../desk
import ../rules/arrival { PersonId, are_told_apart }
import ../rules/pair { Pair }
import ../screens/person { NoSuchArrival }
import ../screens/shell { Shell }
import ./merge_form { MergeForm }

view CompareScreen(id: Int, other: Int) at "/arrivals/{id}/compare/{other}" in Shell {
  if desk.register.record_for(PersonId(id)) is some(a)
      and desk.register.record_for(PersonId(other)) is some(b) {
    if Pair.of(a, b) is some(pair) {
      <SideBySide pair={pair}/>
    } else {
      // This stays put, since leaving would close a dialog whose yes has to be turned away.
      <title>"One record"</title>
      <div class="empty">
        <h1>"These are one record"</h1>
        <a class="button" href="/arrivals/{Int(a.id)}">"See {a.label()}"</a>
      </div>
    }
  } else {
    <NoSuchArrival/>
  }
}

view SideBySide(pair: Pair) {
  title = "Compare {pair.first.reference()} and {pair.second.reference()}"

  <title>{title}</title>
  <header>
    <hgroup>
      <h1>{title}</h1>
      <p>"For staff only. Are these two records of one person?"</p>
    </hgroup>
    if not are_told_apart(pair.first, pair.second) {
      <button on.click={tell_apart(pair)}>"Different people"</button>
    }
  </header>
  if are_told_apart(pair.first, pair.second) {
    <p class="alert">"These have been marked as different people."</p>
  }
  if desk.role != :supervisor and desk.register.is_for_supervisor(pair) {
    <p class="alert">
      "A child or a refusal is involved, so a supervisor decides about this pair."
    </p>
  }
  <article class="card"><RecordsLedger first={pair.first} second={pair.second}/></article>

  // The key clears the choices if what they were made between changes.
  <MergeForm
    key={(copy pair.first.details, pair.first.stay, copy pair.second.details, pair.second.stay)}
    pair={pair}
  />
}

fn tell_apart(pair: Pair) {
  if desk.change((edit register, stamp) => register.tell_apart(pair, stamp.by)) {
    toasts.show("Marked as different people.", kind: :success)
    router.push("/arrivals")
  }
}
