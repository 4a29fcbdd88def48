import text_search
import widgets/combobox { Combobox }
import ../rules/arrival { Arrival }

// Finds someone by name or number. It doesn't show shelters, since an inquirer may be watching.
pub view PersonPicker(label: Str, among: [Arrival], on.pick: Arrival) {
  var typed = ""

  live options = among.filter(
    person => text_search.contains("{person.details.name()} {person.reference()}", @typed.trim())
  )

  <Combobox
    aria-label={label}
    placeholder={label}
    text={@typed}
    options={@options}
    mode={:auto_highlight}
    no_options="Nobody has that name or number."
    on.input={@typed = value}
    on.pick={
      @typed = ""
      on.pick(value)
    }
  >
    view row(person) {
      "{person.details.name()} "
      <small class="muted">"{person.reference()} · {person.details.summary()}"</small>
    }
  </Combobox>
}
