// The register that a volunteer starts with. Everyone in it is invented, and it's built by the same
// steps that a volunteer would take, so it keeps the same rules.
import ../rules/arrival { PersonId, Stay }
import ../rules/inquiry { Consent, Inquirer, InquiryId, Sharing }
import ../rules/people { Age, Details, Gender, Stamp, Years }
import ../rules/places { District, Shelter }
import ../rules/register { Register }

pub fn register(now: Moment) -> Register {
  var flood = Flood { register: Register(), now }
  { flood.fill() } catch _ { panic("the practice cases break a rule") }
  flood.register
}

// Times are given in hours before `now`.
type Flood { register: Register, now: Moment }

fn Flood.fill(edit self) {
  @add_haddads()
  @add_chens()
  @add_elena()
  @add_peggy()
  @add_daniels()
  @add_mateo()
  @add_okafors()
  @add_others()
}

// Confirming the father turns up his daughter, whom he registered by her pet name.
fn Flood.add_haddads(edit self) {
  father = @arrive(
    46,
    :school,
    person(
      "Youssef",
      "Haddad",
      aged(44),
      :male,
      :millrace,
      "Gray beard. Runs the bakery on Weir Street.",
    ),
  )
  _ = @arrive(
    46,
    :school,
    person("Amina", "Haddad", aged(41), :female, :millrace),
    relative: father,
  )
  _ = @arrive(
    46,
    :school,
    person(
      "Lulu",
      "Haddad",
      about(6),
      :female,
      :millrace,
      "Yellow raincoat. Won't put down her toy rabbit.",
    ),
    relative: father,
  )

  samira = Inquirer { name: "Samira Haddad", relation: "sister", contact: "555-0141" }
  yusuf = person("Yusuf", "Hadad", about(40), :male, :millrace, "A baker, with a beard.")
  _ = @ask(9, samira, Details { ..yusuf, companions: ["Amina"] })
  _ = @ask(
    9,
    Inquirer { ..samira, relation: "aunt" },
    person("Layla", "Haddad", aged(7), :female, :millrace, "Takes a toy rabbit everywhere."),
  )
  karim = Inquirer { name: "Karim Nasser", relation: "brother", contact: "555-0172" }
  _ = @ask(7, karim, Details {
    ..person("Ameena", "Nasser", about(40), :female, none),
    companions: ["Yusuf Haddad"],
  })
}

fn Flood.add_chens(edit self) {
  wei = @arrive(
    41,
    :arena,
    person("Chen", "Wei", aged(67), :male, none, "Retired teacher. Uses a walking stick."),
  )
  _ = @arrive(30, :library, person("Mei", "Lin", aged(65), :female, :old_wharf), relative: wei)
  _ = @arrive(38, :library, person("Wei", "Chan", aged(29), :male, :old_wharf, "Bicycle courier."))

  jun = Inquirer { name: "Jun Chen", relation: "daughter", contact: "555-0119" }
  _ = @ask(
    6,
    jun,
    person("Wei", "Chen", about(70), :male, :old_wharf, "Taught math. Walks with a stick."),
  )
}

// Two people ask about her, and she has only answered for one.
fn Flood.add_elena(edit self) {
  elena = @arrive(44, :library, person("Elena", "Kowalska", aged(36), :female, :tannery_row))
  by_sister = @ask(
    27,
    Inquirer { name: "Marta Kowalska", relation: "sister", contact: "555-0155" },
    person("Elena", "Kowalska", aged(36), :female, :tannery_row),
  )
  @agree(26, by_sister, elena, :location(:library))
  @hand_over(25, by_sister, elena)

  by_former_husband = @ask(
    4,
    Inquirer { name: "Victor Brandt", relation: "former husband", contact: "555-0108" },
    person("Helena", "Kovalska", aged(35), :female, :tannery_row),
  )
  @confirm(3, by_former_husband, elena)
}

// She was moved after her son was told where she was.
fn Flood.add_peggy(edit self) {
  margaret = @arrive(
    47,
    :hall,
    person("Margaret", "Doyle", aged(78), :female, :willow_bank, "Hard of hearing."),
  )
  id = @ask(
    31,
    Inquirer { name: "Tom Doyle", relation: "son", contact: "555-0163" },
    person("Peggy", "Doyle", about(80), :female, :willow_bank),
  )
  @agree(30, id, margaret, :location(:hall))
  @hand_over(29, id, margaret)
  @register.transfer(margaret, @stay(5, :clinic))
}

// The last shift confirmed the wrong one.
fn Flood.add_daniels(edit self) {
  older = @arrive(
    40,
    :hall,
    person("Daniel", "Reyes", aged(61), :male, :willow_bank, "Drives the number 4 bus."),
  )
  _ = @arrive(
    12,
    :arena,
    person("Danny", "Reyes", about(25), :male, :ferry_end, "Swallow tattooed on his left wrist."),
  )
  id = @ask(
    15,
    Inquirer { name: "Carmen Reyes", relation: "mother", contact: "555-0127" },
    person("Daniel", "Reyes", aged(24), :male, :ferry_end, "Has a bird tattoo on his wrist."),
  )
  @confirm(14, id, older)
}

fn Flood.add_mateo(edit self) {
  mateo = @arrive(
    36,
    :arena,
    person("Mateo", "García", aged(9), :male, none, "Came on the school bus, with a teacher."),
  )
  id = @ask(
    8,
    Inquirer { name: "Rosa García López", relation: "mother", contact: "555-0190" },
    person(
      "Matteo",
      "García López",
      aged(9),
      :male,
      :ferry_end,
      "Was at school when the water rose.",
    ),
  )
  @confirm(2, id, mateo)
}

fn Flood.add_okafors(edit self) {
  grace = @arrive(43, :hall, person("Grace", "Okafor", aged(52), :female, :old_wharf))
  emeka =
    @arrive(43, :hall, person("Emeka", "Okafor", aged(55), :male, :old_wharf), relative: grace)
  ada = @arrive(35, :arena, person("Ada", "Okafor", aged(23), :female, :old_wharf), relative: grace)
  @register.transfer(ada, @stay(20, :hall))
  @register.transfer(emeka, @stay(11, :clinic))

  id = @ask(
    3,
    Inquirer { name: "Ngozi Eze", relation: "cousin", contact: "555-0134" },
    person("Grace", "Okafo", about(50), :female, none),
  )
  @agree(1, id, grace, :safe_only)
}

fn Flood.add_others(edit self) {
  priya = @arrive(39, :school, person("Priya", "Raman", aged(33), :female, :ferry_end))
  _ = @arrive(39, :school, person("Arun", "Raman", aged(2), :male, :ferry_end), relative: priya)
  noor = @arrive(33, :arena, person("Noor", "", about(30), :female, none))
  @register.transfer(noor, @stay(18, :school))
  _ = @arrive(22, :arena, person("Thảo", "Nguyễn", aged(48), :female, :tannery_row))
  _ = @arrive(
    10,
    :clinic,
    person("", "", none, :male, none, "Too tired to give a name. Green work jacket."),
  )

  astrid = Inquirer { name: "Astrid Lindqvist", relation: "niece", contact: "555-0186" }
  _ = @ask(
    13,
    astrid,
    person("Henrik", "Lindqvist", about(65), :male, :willow_bank, "Lives on a houseboat."),
  )
}

fn Flood.stamp(self, hours: Int) -> Stamp { Stamp { by: :volunteer, at: @now - 1h * hours } }

fn Flood.stay(self, hours: Int, shelter: Shelter) -> Stay {
  Stay { shelter, since: @now - 1h * hours }
}

fn Flood.arrive(
  edit self,
  hours: Int,
  shelter: Shelter,
  details: Details,
  relative: PersonId? = none,
) -> PersonId {
  @register.add_arrival(details, @stay(hours, shelter), relative: relative)
}

fn Flood.ask(edit self, hours: Int, inquirer: Inquirer, sought: Details) -> InquiryId {
  @register.add_inquiry(inquirer, sought, @stamp(hours))
}

fn Flood.confirm(edit self, hours: Int, id: InquiryId, found: PersonId) {
  asked = @register.inquiries.get(id) else panic("the inquiry was just added")
  arrival = @register.arrivals.get(found) else panic("the arrival was just added")
  @register.confirm(asked, arrival, @stamp(hours))
}

// Confirms the match, and records the person's answer.
fn Flood.agree(edit self, hours: Int, id: InquiryId, found: PersonId, sharing: Sharing) {
  taken = @stamp(hours)
  inquirer = @register.inquiries.get(id)?.inquirer else panic("the inquiry was just added")
  @confirm(hours, id, found)
  @register.record_consent(id, Consent {
    person: found,
    inquirer,
    sharing,
    message: [:well, :no_worry],
    taken,
  })
}

fn Flood.hand_over(edit self, hours: Int, id: InquiryId, found: PersonId) {
  asked = @register.inquiries.get(id) else panic("the inquiry was just added")
  @register.hand_over(id, found, @register.slip_for(asked), @stamp(hours))
}

fn person(
  given_name: Str,
  family_name: Str,
  age: Age?,
  gender: Gender,
  home: District?,
  description: Str = "",
) -> Details {
  Details { given_name, family_name, age, gender, home, description }
}

fn aged(years: Years) -> Age { Age { years } }

fn about(years: Years) -> Age { Age { years, is_estimate: true } }
