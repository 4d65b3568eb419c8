// A misspelled species would match no other row, so its clashes would be missed. There's no list of
// good names, so a misspelling is known by being one slip from another name in the file.
import ./variety { Species }

pub spec fn are_one_slip_apart(a: Species, b: Species) -> Bool {
  is_slip(a.name.lower_ascii().bytes, b.name.lower_ascii().bytes)
}

// Whether one letter was added, dropped or changed, or two neighboring letters were swapped.
spec fn is_slip(a: [u8], b: [u8]) -> Bool {
  any at in 0..=min(a.size, b.size) { a[..at] == b[..at] and begins_with_slip(a[at..], b[at..]) }
}

// Whether the two differ only by a slip at their start. The space after a genus isn't a letter.
spec fn begins_with_slip(a: [u8], b: [u8]) -> Bool {
  is_added = b.size >= 1 and a == b[1..]
  is_dropped = a.size >= 1 and a[1..] == b
  is_changed = a.size >= 1 and b.size >= 1 and a[0] != b[0] and a[1..] == b[1..]
  is_swapped = a.size >= 2 and a[0] != a[1] and not a[..2].has(' ') and b == [a[1], a[0]] + a[2..]
  is_added or is_dropped or is_changed or is_swapped
}
