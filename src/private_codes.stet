// Hands out private-use codes, for combinations that Unicode has no single code for.
import ./code_points { char_of }

// The first area comes first, as a small phone may only handle 16-bit codes.
const areas = [(0xe000, 0xf8ff), (0xf0000, 0xffffd), (0x100000, 0x10fffd)]

pub spec fn is_private(code: Char) -> Bool {
  code is '\u{e000}'..='\u{f8ff}' | '\u{f0000}'..='\u{ffffd}' | '\u{100000}'..='\u{10fffd}'
}

pub type PrivateCodes { pub readonly taken: Set<Char>, next: Int = 0 }

pub fn PrivateCodes.avoiding(take taken: Set<Char>) -> PrivateCodes { PrivateCodes { taken } }

// Returns the lowest code that's neither taken nor handed out, or none if there's none left.
pub fn PrivateCodes.take_next(edit self) -> Char? {
  claim identical(@taken, old @taken)
  claim if result is some(code) { is_private(code) and not @taken.has(code) }

  for (first, last) in areas {
    @next = max(@next, first)
    while @next <= last {
      code = char_of(@next) else panic("private-use codes are characters")
      @next += 1
      if not @taken.has(code) { return code }
    }
  }

  none
}

test "hands out every free private-use code once, in order" {
  var codes = PrivateCodes.avoiding(Set.of(['a', '\u{e001}'])), given = List<Char>()
  while codes.take_next() is some(code) { given.push(code) }
  expect given[..2] == ['\u{e000}', '\u{e002}']
  expect given[6398..6400] == ['\u{f8ff}', '\u{f0000}']
  expect given.is_sorted() and Set.of(given).size == given.size and given.size == 137_467
}
