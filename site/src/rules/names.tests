fn likeness(a: Str, b: Str) -> Likeness { compare(Name.read(a), Name.read(b)) }

test "case, accents, spaces and punctuation don't make another name" {
  expect likeness("José", " JOSE ") == :same
  expect likeness("Nguyễn", "Nguyen") == :same
  expect likeness("Abdul-Rahman", "Abdulrahman") == :same
  expect likeness("O’Neil", "O'neil") == :same
  expect likeness("Олена", "ОЛЕНА") == :same
}

test "a ring for an apostrophe doesn't make another script" {
  expect likeness("\u{2bf}Ali", "Ali") == :same
}

test "a vowel sign is part of a name" {
  expect likeness("मीना", "मोना") == :near
  expect likeness("राम", "रमा") == :different
}

test "a bare name loses only its capitals, accents, spaces and punctuation" {
  for (a, b) in [
    ("Marta Kowalska", " marta\u{a0} KOWALSKA."),
    ("García-López", "GarciaLopez"),
    ("Jose\u{301}", "José"),
    ("Łucja O’Neil", "Lucja O`Neil"),
    ("Олена", "ОЛЕНА"),
    ("Unknown", "unknown"),
    ("?", "??"),
  ] {
    expect bare(a) == bare(b)
  }

  for (a, b) in [
    ("Marta Kowalska", "Marta Kowalski"), ("Marta Kowalska", "Kowalska Marta"),
    ("Peggy", "Margaret"), ("Caller 1", "Caller 2"), ("राम", "रमा"), ("王伟", "王芳"),
    ("Unknown", "Not given"),
  ] {
    expect bare(a) != bare(b)
  }
}

// The ways that one letter of a name may be written down.
table Sign | forms: List<Text> {
  a        | ["a", "A", "á", "Ä", "a\u{301}"]
  e        | ["e", "E", "è", "Ê", "ễ"]
  l        | ["l", "L", "ł", "Ł", "ľ"]
  n        | ["n", "N", "ñ", "Ń", "n\u{303}"]
  o        | ["o", "O", "ø", "Ö", "ő"]
  de       | ["д", "Д"]
  wang     | ["王"]
  ma       | ["म"]
  long_a   | ["\u{93e}"]
  one      | ["1"]
  two      | ["2"]
}

const gaps: List<Text> = [
  "", " ", "  ", "\u{a0}", "-", ".", ", ", "'", "’", "_", "(", "—", "\u{2b9}", "\u{2bc}", "\u{2bd}",
  "\u{2be}", "\u{2bf}", "\u{2c8}", "\u{a78b}", "\u{a78c}", "\u{200d}", "\u{fe0f}",
]

// A letter, which of its forms is used, and which gap comes after it.
type Stroke = (Sign, u8, u8)

fn written(strokes: [Stroke]) -> Text {
  strokes
    .map(((sign, form, gap)) => sign.forms[form % sign.forms.size] + gaps[gap % gaps.size])
    .join("")
}

test "a name is the same however it's written" (strokes: List<Stroke>) {
  expect bare(written(strokes)) == strokes.map(stroke => stroke.0.forms[0]).join("")
}

test "the matcher reads the same letters, however a name is written" (strokes: List<Stroke>) {
  letters = strokes.filter(stroke => stroke.0 is not :one | :two)
  expected = letters_of(letters.map(stroke => stroke.0.forms[0]).join(""))
  has_letter = letters.any(stroke => stroke.0 != :long_a)
  name = Name.read(written(strokes))
  is_placeholder =
    expected == letters_of("none") or words_of(text_search.fold(written(strokes))) == ["n", "a"]
  expect name?.whole.letters
    == if has_letter and not is_placeholder { some(expected) } else { none }
}

test "no letter of a name splits it into two words" (strokes: List<Stroke>) {
  letters = strokes.filter(stroke => stroke.0 is not :one | :two)
  expect words_of(written(letters.map(((sign, form, _)) => (sign, form, u8(0))))).size
    == min(letters.size, 1)
}

test "in plain ASCII, a bare name is its letters and digits in lower case" (bytes: List<u8>) {
  name = bytes.map(byte => byte % 128).utf8() else panic("ASCII is UTF-8")
  kept = name.lower_ascii().bytes.filter(byte => byte is 'a'..='z' | '0'..='9')
  expect bare(name).bytes == kept
}

test "variants are told apart by kind" {
  expect likeness("Peggy", "Margaret") == :nickname
  expect likeness("Yusuf", "Youssef") == :nickname
  expect likeness("Sofia", "Sophia") == :sounds_alike
  expect likeness("Haddad", "Hadad") == :sounds_alike
  expect likeness("Kristina", "Christina") == :sounds_alike
  expect likeness("Lee", "Li") == :sounds_alike
  expect likeness("Okafor", "Okafro") == :near
  expect likeness("Kowalska", "Kovalski") == :near
  expect likeness("García López", "Garcia") == :partial
  expect likeness("Chris", "Christopher") == :partial
  expect likeness("M.", "Margaret") == :initial
}

// No form of one of these is like any form of another.
table Part | forms: List<Text> {
  muhammad | ["Muhammad", "Mohammed", "Mehmet"]
  garcia   | ["García", "Garsia", "Gracia"]
  sofia    | ["Sofia", "Sophia"]
  william  | ["William", "Bill", "Guillermo"]
  okafor   | ["Okafor", "Okafo"]
  li       | ["Li", "Lee", "Ly"]
  jo       | ["Jo", "Jó"]
}

fn spelled(parts: [(Part, u8)]) -> Text {
  parts.map(((part, form)) => part.forms[form % part.forms.size]).join(" ")
}

test "some of a name's words, in any spelling and order, are like it, and other words aren't" (
  parts: [Part; 3],
  asked: List<(Part, u8)>,
) {
  whole = spelled(parts.map(part => (part, u8(0))))
  kept = asked.filter(it => parts.has(it.0))
  others = asked.filter(it => not parts.has(it.0))
  if not kept.is_empty() { expect likeness(spelled(kept), whole).is_alike() }
  if not others.is_empty() { expect likeness(spelled(others), whole) == :different }
}

test "any two letters or more are part of a longer name, but don't tie two longer ones" (
  first: u8,
  second: u8,
  rest: List<u8>,
) {
  word = ([first, second] + rest).map(n => 'a' + n % 26).utf8() else panic("ASCII is UTF-8")
  if placeholders.has(word) { return }
  expect likeness(word, "{word} Margarita") == :partial
  expect likeness(word, "Margarita-{word}") == :partial
  if likeness(word, "Souza") == :different and likeness(word, "Margarita") == :different {
    expect likeness("{word} Souza", "{word} Margarita") == :different
  }
}

test "initials don't count as a part of two letters" {
  expect likeness("Jo", "Jo Anne") == :partial
  expect likeness("J.", "Jo Anne") == :initial
  for (a, b) in [
    ("A.", "Jo Anne"), ("J. A.", "Jo Anne"), ("J. A.", "J. A. Mary"), ("Yi", "E. Maria"),
    ("Jo", "J. Anne"),
  ] {
    expect likeness(a, b) == :different
  }
}

test "a placeholder is missing however it's punctuated" (gap: u8, end: u8, is_loud: Bool) {
  marks: List<Text> = [" ", ".", ". ", "/", " / ", "-", "?"]
  for words in ["n a", "not known", "name not known", "name unknown", "not sure", "no name"] {
    text = words.replace(" ", marks[gap % marks.size]) + marks[end % marks.size]
    expect likeness(if is_loud { unicode.upper(text) } else { text }, "Maria") == :missing
  }
}

test "names that only look a little alike are different" {
  for (a, b) in [
    ("Tom", "Tim"), ("Omar", "Mary"), ("de Lima", "de Souza"), ("M", "Nora"), ("Ted", "Bob"),
    ("Jo", "Joanna"), ("Ann", "Joanna"), ("Christine", "Christopher"),
  ] {
    expect likeness(a, b) == :different
  }
}

test "a placeholder is a missing name" {
  for text in ["", "  ", "?", "—", "Unknown", "not known", "N/A", "\u{a0}"] {
    expect likeness(text, "Maria") == :missing
  }

  expect likeness("Na", "Na") == :same
}

test "names in different scripts can't be compared" {
  expect likeness("يوسف", "Yusuf") == :other_script
}

test "the order of the two names makes no difference" (a: Text, b: Text) {
  expect likeness(a, b) == likeness(b, a)
}

// The textbook table of distances, which is_within_slips takes a short cut to.
fn distance(a: [Char], b: [Char]) -> Int {
  var rows = List.filled_by(a.size + 1, i => List.filled_by(b.size + 1, j => Int(i) + j))
  for i in 1..=a.size {
    for j in 1..=b.size {
      change = if a[i - 1] == b[j - 1] { 0 } else { 1 }
      var best = min(rows[i - 1][j - 1] + change, min(rows[i - 1][j], rows[i][j - 1]) + 1)
      if i > 1 and j > 1 and a[i - 1] == b[j - 2] and a[i - 2] == b[j - 1] {
        best = min(best, rows[i - 2][j - 2] + 1)
      }

      rows[i][j] = best
    }
  }

  rows[a.size][b.size]
}

type Letter = a | b | c

test "slips are counted as the textbook counts them" (first: List<Letter>, second: List<Letter>) {
  a = letters_of(first.map(letter => "{letter.name}").join(""))
  b = letters_of(second.map(letter => "{letter.name}").join(""))
  for allowed in 0..=2 {
    expect is_within_slips(a, b, allowed) == (distance(a, b) <= allowed)
  }
}
