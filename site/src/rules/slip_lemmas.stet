// Why a slip's set words never spell out a shelter, alone or together with what's beside them.
part of slip

proof fn directions_name_no_other(at: Shelter, shelter: Shelter) {
  spec words = "They have agreed to our telling you that they are at {at.label}, {at.address}."
  claim if at != shelter { not words.contains(shelter.label) }
  claim if at != shelter { not words.contains(shelter.address) }

  cases at == :school, at == :hall, at == :arena, at == :library, at == :clinic
  cases shelter == :school,
    shelter == :hall,
    shelter == :arena,
    shelter == :library,
    shelter == :clinic
  prove if at != shelter { not words.contains(shelter.address[..4]) }
}

proof fn phrases_name_no_shelter(phrases: [Phrase], shelter: Shelter) {
  spec words = phrases.map(phrase => "{phrase.words}").join(" ")
  claim not tells_of(words, shelter)

  prove not words.has(shelter.label[0])
  prove not words.has(shelter.address[0])
}

proof fn greeting_adds_no_shelter(to: Str, reference: Str, shelter: Shelter) {
  require every c in reference.bytes { c is 'Q' | '-' | '0'..='9' }
  claim if tells_of("For {to} ({reference})", shelter) { tells_of(to, shelter) }

  is_within_the_name(to, reference, shelter.label)
  is_within_the_name(to, reference, shelter.address)
}

proof fn is_within_the_name(to: [u8], reference: [u8], words: [u8]) {
  require words.has(' '), not words.has('('), not reference.has(' ')
  require not "For ".has(words[0]), words[words.size - 1] != ' '
  claim if ("For " + to + " (" + reference + ")").contains(words) { to.contains(words) }

  is_on_one_side("For " + to + " ", '(', reference + ")", words)
  prove not (reference + ")").contains(words)
  prove if ("For " + to + " ").contains(words) { to.contains(words) }
}

proof fn is_on_one_side(left: [u8], between: u8, right: [u8], words: [u8]) {
  require not words.has(between)
  claim (left + [between] + right).contains(words)
    == (left.contains(words) or right.contains(words))
}

proof fn is_within_a_line(lines: [Text], words: [u8]) {
  require not words.has('\n'), words.size > 0
  claim if lines.join("\n").contains(words) {
    any line in lines { line.contains(words) }
  }
}
