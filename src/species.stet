// Reads the name of a species. A name that could hide a clash is refused.
import unicode

// A genus and an epithet in one spelling, so that a species is equal to itself however it was
// typed.
pub type Species { pub readonly name: Text }

// Why a name can't be read as a species.
pub type Flaw = not_in_full | capital_before_group | stuck_sign(Sign)

// A second species may follow one of these, so a name isn't cut short at it.
pub table Sign   | char: Char | phrase: LogLine {
  comma          | ','        | `a comma ","`
  semicolon      | ';'        | `a semicolon ";"`
  round_bracket  | '('        | `an opening bracket "("`
  square_bracket | '['        | `an opening bracket "["`
  curly_bracket  | '{'        | `an opening bracket "{"`
}

pub fn Flaw.message(self) -> LogLine {
  match self {
    :not_in_full => "the species needs its genus and epithet in full, as in Beta vulgaris"
    :capital_before_group => "the group needs an epithet before it, and an epithet is written in small letters, as in Beta vulgaris Cicla Group"
    :stuck_sign(sign) => "{sign.phrase} is stuck to the epithet, so a second species may follow. If none does, put a space after the epithet"
  }
}

// Drops whatever follows the first two names, since a subspecies or a group crosses with the rest
// of its species. A name that's short of either, such as "B. vulgaris" or "Beta Leaf Beet Group",
// fails with a Flaw, because it would match nothing, and its clashes would be missed.
pub fn Species.parse(text: Str) -> Species {
  plain = text.replace("×", " ")
  words = unicode.words(plain).filter(word => word is not "x" | "X")
  if words.size < 2 { fail Flaw.not_in_full }

  (written, stuck) = unicode.split_prefix_where(words[1], char => Sign.of_char(char) is none)
  (genus, epithet) = (words[0].lower_ascii(), written.lower_ascii())
  if not is_latin_name(genus) or not is_epithet(epithet) { fail Flaw.not_in_full }
  if stuck.chars.first() is some(char) and Sign.of_char(char) is some(sign) {
    fail Flaw.stuck_sign(sign)
  }

  rest = words[2..].join(" ").lower_ascii()
  if written[0] is 'A'..='Z' and has_word(rest, "group") { fail Flaw.capital_before_group }
  if rest == "group" { fail Flaw.not_in_full }  // As in "Beta cicla group", which names no species.
  Species { name: "{genus[..1].upper_ascii()}{genus[1..]} {epithet}" }
}

fn Sign.of_char(char: Char) -> Sign? { Sign.all.first_where(sign => sign.char == char) }

// Anything but a letter ends a word here, as the bracket does in "(cicla group)".
fn has_word(text: Str, word: Str) -> Bool {
  unicode.split_where(text, char => not unicode.is_letter(char)).has(word)
}

// Whether the first thing after the epithet joins another species to it, as in "Cucurbita maxima x
// moschata". An x that comes earlier, as in "Fragaria x ananassa", is part of one hybrid's name.
pub fn names_several_species(text: Str) -> Bool {
  spaced = text.lower_ascii().replace("×", " x ").replace("/", " / ").replace("&", " & ")
  var names_seen = 0
  for word in unicode.words(spaced) {
    if names_seen == 2 { return word is "x" | "or" | "and" | "/" | "&" }
    if word != "x" { names_seen += 1 }
  }

  false
}

// Ranks, and the words that stand in for an epithet that isn't known. README.md lists them too.
const not_epithets = "subsp ssp subspecies var subvar variety varieties convar forma cultivar "
  + "cultivars group aff spp species hybrid hybrids interspecific mix mixed mixture unknown"

fn is_epithet(word: Str) -> Bool { is_latin_name(word) and not not_epithets.words().has(word) }

// Zea and max have three letters. Anything shorter is an abbreviation, such as sp or cv.
fn is_latin_name(word: Str) -> Bool {
  word.size >= 3 and word[0].is_letter() and word.bytes.all(byte => byte is 'a'..='z' | '-')
}
