import ../rules/matching { Search }

test "each open practice inquiry starts with the suggestions that its story needs" {
  flood = register(Clock.now())
  everyone = matching.candidates(flood)
  suggested = flood.all_inquiries().filter(asked => asked.is_open()).map(asked => {
    names = Search(flood, asked).suggestions(everyone).map(it => it.person.details.name())
    "{asked.sought.name()}: {names.join(", ")}"
  })

  expect suggested == [
    "Yusuf Hadad: Youssef Haddad",
    "Layla Haddad: ",
    "Ameena Nasser: Amina Haddad",
    "Wei Chen: Chen Wei, Wei Chan",
    "Henrik Lindqvist: ",
  ]
}
