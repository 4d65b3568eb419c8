// Reads the name of a species. A name that could hide a clash is refused.
import unicode

// A genus and an epithet in one spelling, so that a species is equal to itself however it was
// typed.
pub type Species { pub readonly name: Text }

// Why a name can't be read as a species.
pub type Flaw = several_species | not_in_full | capital_before_group | stuck_sign(Sign)

// A second species may follow one of these, so a name isn't cut short at it.
pub table Sign   | char: Char | phrase: LogLine {
  comma          | ','        | `a comma ","`
  semicolon      | ';'        | `a semicolon ";"`
  round_bracket  | '('        | `an opening bracket "("`
  square_bracket | '['        | `an opening bracket "["`
  curly_bracket  | '{'        | `an opening bracket "{"`
}

pub fn Flaw.message(self) -> LogLine {
  match self {
    :several_species => "a row can name only one species, but this names more than one"
    :not_in_full => "the species needs its genus and epithet in full, as in Beta vulgaris"
    :capital_before_group => "the group needs an epithet before it, and an epithet is written in small letters, as in Beta vulgaris Cicla Group"
    :stuck_sign(sign) => "{sign.phrase} is stuck to the epithet, so a second species may follow. If none does, put a space after the epithet"
  }
}

// Drops whatever follows the first two names, since a subspecies or a group crosses with the rest
// of its species. A name that's short of either, such as "B. vulgaris" or "Beta Leaf Beet Group",
// fails with a Flaw, because it would match nothing, and its clashes would be missed.
pub fn Species.parse(text: Str) -> Species {
  words = words_of(text)
  if words.size < 2 { fail Flaw.not_in_full }

  (written, stuck) = unicode.split_prefix_where(words[1], char => Sign.of_char(char) is none)
  (genus, epithet) = (words[0].lower_ascii(), written.lower_ascii())
  if not is_latin_name(genus) or not is_epithet(epithet) { fail Flaw.not_in_full }
  if stuck.chars.first() is some(char) and Sign.of_char(char) is some(sign) {
    fail Flaw.stuck_sign(sign)
  }

  if group_flaw(written, words[2..].join(" ").lower_ascii()) is some(flaw) { fail flaw }
  Species { name: "{genus[..1].upper_ascii()}{genus[1..]} {epithet}" }
}

// Splits a name, and leaves out the x that marks a hybrid, as in "Fragaria x ananassa". It fails if
// the first thing after the epithet joins another species to it, as in "Cucurbita maxima x
// moschata".
fn words_of(text: Str) -> List<Text> {
  spaced = text.replace("×", " x ").replace("/", " / ").replace("&", " & ")
  var words = List<Text>()
  for word in unicode.words(spaced) {
    if words.size == 2 and word.lower_ascii() is "x" | "or" | "and" | "/" | "&" {
      fail Flaw.several_species
    }

    if word is not "x" | "X" { words.push(word) }
  }

  words
}

// Returns a Flaw if what's written as the epithet may really be the name of a group. `rest` is what
// follows it, in lower case.
fn group_flaw(written: Str, rest: Str) -> Flaw? {
  // A group's name has capitals, so "Beta Leaf Beet Group" can't be told from "Beta Vulgaris Cicla
  // Group". The second does have its epithet, so the advice is to write that in small letters.
  if written[0] is 'A'..='Z' and has_word(rest, "group") { return :capital_before_group }

  // In small letters it's trusted, unless the group has no other name. So "Beta cicla group" lacks
  // its epithet, and "Beta vulgaris cicla group" doesn't.
  if rest == "group" { return :not_in_full }
  none
}

fn Sign.of_char(char: Char) -> Sign? { Sign.all.first_where(sign => sign.char == char) }

// Anything but a letter ends a word here, as the bracket does in "(cicla group)".
fn has_word(text: Str, word: Str) -> Bool {
  unicode.split_where(text, char => not unicode.is_letter(char)).has(word)
}

// Ranks, and the words that stand in for an epithet that isn't known. README.md lists them too.
const not_epithets = "subsp ssp subspecies var subvar variety varieties convar forma cultivar "
  + "cultivars group aff spp species hybrid hybrids interspecific mix mixed mixture unknown"

fn is_epithet(word: Str) -> Bool { is_latin_name(word) and not not_epithets.words().has(word) }

// Zea and max have three letters. Anything shorter is an abbreviation, such as sp or cv.
fn is_latin_name(word: Str) -> Bool {
  word.size >= 3 and word[0].is_letter() and word.bytes.all(byte => byte is 'a'..='z' | '-')
}
