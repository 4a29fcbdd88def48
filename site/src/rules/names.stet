// Compares two names that were heard, spelled and written down by different people.
import text_search
import unicode
import ./nicknames

// How one name relates to another.
pub table Likeness | note: Str {
  same             | "The same name"
  nickname         | "Known forms of one name"
  sounds_alike     | "Spelled differently, but sound alike"
  near             | "A letter or two apart"
  partial          | "One is part of the other"
  initial          | "The initial fits"
  different        | "Different names"
  other_script     | "In different scripts, so ask someone who reads both"
  missing          | "A gap isn't a conflict"
}

// Whether the two could well be one name. An initial says too little for that.
pub fn Likeness.is_alike(self) -> Bool {
  self is :same | :nickname | :sounds_alike | :near | :partial
}

// A name in the forms that it's compared in. They're worked out once, since each name meets every
// other.
pub type Name { whole: Spelling, words: List<Spelling>, script: unicode.Script }

type Spelling { letters: List<Char>, sound: List<Char>, nickname_groups: List<Int> }

fn Spelling.new(folded: Str) -> Spelling {
  Spelling {
    letters: letters_of(folded),
    sound: letters_of(sound_of(folded)),
    nickname_groups: nicknames.groups_of(folded),
  }
}

// What people write in a box when they don't know what belongs there.
const placeholders: List<Text> = [
  "unknown", "notknown", "notgiven", "none", "unk", "dontknow", "donotknow", "notsure", "unsure",
  "noname", "unnamed", "namenotknown", "nameunknown",
]

// Returns none if the text has no name in it, as when it's blank, "?" or "unknown".
pub fn Name.read(text: Str) -> Name? {
  claim if text.is_blank() { result is none }

  if text.is_blank() { return none }
  words = words_of(text_search.fold(text))
  joined = words.join("")

  // "N/A" is a placeholder, but "Na" is a name.
  if placeholders.has(joined) or words == ["n", "a"] { return none }
  whole = Spelling(joined)
  script = unicode.script(try whole.letters.first_where(letter => unicode.is_letter(letter)))
  Name { whole, words: words.map(word => Spelling(word)), script }
}

pub fn compare(first: read Name?, second: read Name?) -> Likeness {
  claim (result == :missing) == (first is none or second is none)
  claim if first is not none and first == second { result == :same }

  a = first else return :missing
  b = second else return :missing
  if a.whole.letters != b.whole.letters and a.script != b.script { return :other_script }
  likeness = compare_spellings(a.whole, b.whole)
  if likeness == :different and (is_part_of(a, b) or is_part_of(b, a)) {
    :partial
  } else {
    likeness
  }
}

fn compare_spellings(a: Spelling, b: Spelling) -> Likeness {
  if a.letters == b.letters { return :same }
  if is_initial_of(a, b) or is_initial_of(b, a) { return :initial }
  if a.nickname_groups.any(group => b.nickname_groups.has(group)) { return :nickname }
  if a.sound == b.sound { return :sounds_alike }
  if are_near(a.letters, b.letters) or are_near(a.sound, b.sound) { return :near }
  if is_start_of(a, b) or is_start_of(b, a) { return :partial }
  :different
}

// A name without its capitals, accents, spaces and punctuation. Unlike a Name, it keeps digits and
// has no placeholders, so "Caller 1" isn't "Caller 2", and "Unknown" is itself.
pub fn bare(name: Str) -> Text {
  folded = text_search.fold(name)
  unicode.split_where(folded, c => is_skipped(c) or not unicode.is_word_char(c)).join("")
}

// Splits at spaces, hyphens and the like. An apostrophe is dropped, so "O'Neil" is one word.
pub fn words_of(text: Str) -> List<Text> {
  plain = unicode.split_where(text, c => is_skipped(c)).join("")
  unicode
    .split_where(plain, c => not unicode.is_letter(c) and unicode.mark_category(c) is none)
    .filter(word => not word.is_empty())
    .map(word => "{word}")
}

// An apostrophe, or something that can't be seen. Unicode counts many of the former as letters,
// such as the ring that starts a transcribed Arabic name.
fn is_skipped(c: Char) -> Bool {
  c is '\'' | '’' | '\u{2b9}'..='\u{2ff}' | '\u{a78b}' | '\u{a78c}'
    or unicode.is_default_ignorable(c)
}

fn letters_of(text: Str) -> List<Char> {
  var letters = List<Char>()
  for letter in text.chars { letters.push(letter) }
  letters
}

fn is_initial_of(short: Spelling, long: Spelling) -> Bool {
  short.letters.size == 1 and short.letters.first() == long.letters.first()
}

// Two letters start too many names.
fn is_start_of(short: Spelling, long: Spelling) -> Bool {
  size = short.letters.size
  3 <= size < long.letters.size and long.letters[..size] == short.letters
}

// "Garsia" and "Garcia L." are part of "Garcia Lopez", and "Li" of "Li Wei". Every word has to fit,
// so "de" doesn't tie "de Lima" to "de Souza".
fn is_part_of(short: Name, long: Name) -> Bool {
  // A name of one or two letters is too little to rest on a shared initial.
  fewest = if short.whole.letters.size <= 2 { 2 } else { 1 }
  long.words.size > 1
    and short.words.all(word => long.words.any(it => compare_spellings(word, it) != :different))
    and short.words.any(word => long.words.any(it => {
      min(word.letters.size, it.letters.size) >= fewest and compare_spellings(word, it).is_alike()
    }))
}

// Spellings that stand for much the same sound, applied in this order.
const respellings: List<(Text, Text)> = [
  ("chr", "kr"), ("sch", "S"), ("ch", "S"), ("sh", "S"), ("sz", "S"), ("ph", "f"), ("ce", "se"),
  ("ci", "si"), ("cy", "si"), ("c", "k"), ("q", "k"), ("x", "ks"), ("z", "s"), ("w", "v"),
  ("y", "i"), ("e", "i"), ("o", "u"),
]

// A rough spelling of how a name sounds. It keeps three vowels, since dropping them all would make
// Tom into Tim.
fn sound_of(name: Str) -> Text {
  var respelled: Text = name
  for (written, heard) in respellings { respelled = respelled.replace(written, heard) }

  var sound = "", previous: Char? = none
  for letter in respelled.chars {
    is_silent = letter == 'h' and previous is not none
    if is_silent or previous == letter { continue }
    sound.push_char(letter)
    previous = letter
  }

  sound
}

// A longer name has room for more slips. In a very short one, any change makes another name.
fn are_near(a: [Char], b: [Char]) -> Bool {
  shorter = min(a.size, b.size)
  allowed = if shorter >= 8 { 2 } else if shorter >= 4 { 1 } else { 0 }
  is_within_slips(a, b, allowed)
}

// A slip adds, drops or changes a letter, or swaps two that are next to each other.
fn is_within_slips(a: [Char], b: [Char], allowed: Int) -> Bool {
  var shared = 0
  while shared < min(a.size, b.size) and a[shared] == b[shared] { shared += 1 }
  (x, y) = (a[shared..], b[shared..])
  if x.is_empty() or y.is_empty() { return max(x.size, y.size) <= allowed }
  if allowed <= 0 { return false }

  left = allowed - 1
  is_swap = x.size > 1 and y.size > 1 and x[0] == y[1] and x[1] == y[0]
  is_within_slips(x[1..], y[1..], left)
    or is_within_slips(x[1..], y, left)
    or is_within_slips(x, y[1..], left)
    or (is_swap and is_within_slips(x[2..], y[2..], left))
}
