// A misspelled species would match no other row, so its clashes would be missed. There's no list of
// good names, so a misspelling is known by being one slip from another name in the file.
import ./species { Species }

// A species, and the line on which it first appears.
pub data Spelling { species: Species, line: Size }

pub data Slip { earlier: Spelling, later: Spelling }

// The species that have been read so far, in the file's order. The keys are in lower case, since a
// slip can move a genus's capital to another letter.
pub type Spellings { by_name: Map<Text, Spelling> }
  claim every name, spelling in @by_name { name == spelling.species.name.lower_ascii() }
  claim every a, _ in @by_name {
    every b, _ in @by_name { not is_slip(a.bytes, b.bytes) }
  }

pub fn Spellings.new() -> Spellings { Spellings { by_name: Map() } }

pub spec fn Spellings.has(self, species: Species) -> Bool {
  @by_name.has(species.name.lower_ascii())
}

// Fails with the first species that's one slip from this one.
pub fn Spellings.add(edit self, species: Species, line: Size) {
  claim if succeeds { @has(species) }
  claim every other: Species {
    if (old self).has(other) { @has(other) }
  }

  claim fails == any _, known in (old self).by_name { are_one_slip_apart(known.species, species) }

  name = species.name.lower_ascii()
  if @by_name.has(name) { return }

  later = Spelling { species, line }
  for known, earlier in @by_name {
    if differ_by_slip(known.bytes, name.bytes) { fail Slip { earlier, later } }
  }

  @by_name[name] = later
}

// If there's a slip, there's one where the two first differ.
fn differ_by_slip(a: [u8], b: [u8]) -> Bool {
  claim result == is_slip(a, b) and result == is_slip(b, a)

  at = a.common_prefix(b).size
  if a.size == b.size + 1 { return a[at + 1..] == b[at..] }
  if b.size == a.size + 1 { return a[at..] == b[at + 1..] }
  if a.size != b.size or at == a.size { return false }
  if a[at + 1..] == b[at + 1..] { return true }

  a[at] == b[at + 1]
    and a[at + 1] == b[at]
    and a[at] != ' '
    and b[at] != ' '
    and a[at + 2..] == b[at + 2..]
}

pub spec fn are_one_slip_apart(a: Species, b: Species) -> Bool {
  is_slip(a.name.lower_ascii().bytes, b.name.lower_ascii().bytes)
}

// Whether one letter was added, dropped or changed, or two neighboring letters were swapped.
spec fn is_slip(a: [u8], b: [u8]) -> Bool {
  any at in 0..=min(a.size, b.size) { a[..at] == b[..at] and begins_with_slip(a[at..], b[at..]) }
}

// Whether the two differ only by a slip at their start. The space after a genus isn't a letter.
spec fn begins_with_slip(a: [u8], b: [u8]) -> Bool {
  is_added = b.size >= 1 and a == b[1..]
  is_dropped = a.size >= 1 and a[1..] == b
  is_changed = a.size >= 1 and b.size >= 1 and a[0] != b[0] and a[1..] == b[1..]
  is_swapped = a.size >= 2 and a[0] != a[1] and not a[..2].has(' ') and b == [a[1], a[0]] + a[2..]
  is_added or is_dropped or is_changed or is_swapped
}
