// Why a slip's set words never spell out a shelter, alone or together with what's beside them.
part of slip

proof fn directions_name_no_other(at: Shelter, shelter: Shelter) {
  spec words = "They have agreed to our telling you that they are at {at.label}, {at.address}."
  claim if at != shelter { not words.contains(shelter.label) }
  claim if at != shelter { not words.contains(shelter.address) }

  cases at == :school, at == :hall, at == :arena, at == :library, at == :clinic
  cases shelter == :school,
    shelter == :hall,
    shelter == :arena,
    shelter == :library,
    shelter == :clinic
  prove if at != shelter { not words.contains(shelter.address[..4]) }
}

proof fn phrases_name_no_shelter(phrases: [Phrase], shelter: Shelter) {
  spec words = phrases.map(phrase => "{phrase.words}").join(" ")
  claim not tells_of(words, shelter)

  prove not words.has(shelter.label[0])
  prove not words.has(shelter.address[0])
}

proof fn is_within_a_line(lines: [Text], words: [u8]) {
  require not words.has('\n'), words.size > 0
  claim if lines.join("\n").contains(words) {
    any line in lines { line.contains(words) }
  }
}
