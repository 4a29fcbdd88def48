// The fields that describe a person, which an arrival and an inquiry share.
import unicode
import widgets/combobox
import ../rules/people { Age, Details, Gender, Years }
import ../rules/places { District }

// Details as they stand in a form, where "a guess" can be ticked before there's an age.
pub data Entered { details: Details = Details {}, years: Years? = none, is_estimate: Bool = false }

pub fn Entered.of(details: Details) -> Entered {
  Entered { details, years: details.age?.years, is_estimate: details.age?.is_estimate else false }
}

pub fn Entered.finished(self) -> Details {
  Details {
    ..@details,
    given_name: unicode.trim(@details.given_name),
    family_name: unicode.trim(@details.family_name),
    age: @years.map(years => Age { years, is_estimate: @is_estimate }),
    description: unicode.trim(@details.description),
  }
}

pub view DetailsFields(edit entered: Entered, takes_focus: Bool = false) {
  var is_age_invalid = false

  // A merged record has two descriptions, and the browser wouldn't save an edit to one that's too
  // long.
  var description_limit = max(400, @entered.details.description.char_count())

  live companions =
    @entered.details.companions.map(name => combobox.Option { value: name, label: name })

  <div class="field-pair">
    <label>
      "Given name"
      <input
        maxlength="60"
        autocomplete="off"
        autofocus={takes_focus}
        value={edit @entered.details.given_name}
      />
    </label>
    <label>
      "Family name"
      <input maxlength="60" autocomplete="off" value={edit @entered.details.family_name}/>
    </label>
  </div>
  <div class="field-pair">
    <label>
      "Age"
      // Text that isn't a Years stops the form. The browser's own bubble wouldn't say what's
      // wanted.
      <input
        id="age"
        inputmode="numeric"
        autocomplete="off"
        aria-describedby={if @is_age_invalid { "age-help" }}
        value={edit @entered.years}
        on.input={@is_age_invalid = false}
        on.invalid.prevent={
          @is_age_invalid = true
          Window.focus("age")
        }
      />
    </label>
    <label class="beside-field">
      <input type="checkbox" checked={edit @entered.is_estimate}/>
      "The age is a guess"
    </label>
  </div>
  if @is_age_invalid {
    <p id="age-help" class="alert danger" role="alert">
      "Give the age in whole years, from 0 to 120. For a baby, put 0."
    </p>
  }
  <div class="field-pair">
    <label>
      "Gender"
      <select value={edit @entered.details.gender}>
        <option value="">"Not known"</option>
        for gender in Gender.all { <option value={gender.name}>{gender.label}</option> }
      </select>
    </label>
    <label>
      "Home district"
      <select value={edit @entered.details.home}>
        <option value="">"Not known"</option>
        for district in District.all { <option value={district.name}>{district.label}</option> }
      </select>
    </label>
  </div>
  <div class="field">
    <label for="companions">"Last seen with"</label>
    <combobox.MultiSelect
      id="companions"
      placeholder="Names, with commas between"
      allows_custom={true}
      options={[]}
      chosen={@companions}
      on.change={@entered.details.companions = value.map(option => option.label)}
    />
  </div>
  <label>
    "Description"
    <textarea
      maxlength={@description_limit}
      placeholder="Clothes, marks, work: whatever someone might recognize"
      value={edit @entered.details.description}
    ></textarea>
  </label>
}
