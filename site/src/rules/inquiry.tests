test "the two tests of the same inquirer differ over placeholders and digits" {
  for (a, b, for_repeats, for_leads) in [
    ("Rui Sá", "rui-SA", true, true),
    ("Rui Sá", "Ruy Sá", false, false),
    ("Rui Sá", "Sá Rui", false, false),
    ("Unknown", "Unknown", true, false),
    ("Caller 1", "Caller 2", false, true),
  ] {
    (first, second) = (Inquirer { name: a }, Inquirer { name: b })
    expect first.is_same_for_repeats_and_refusals(second) == for_repeats
    expect first.is_same_for_leads(second) == for_leads
  }
}
