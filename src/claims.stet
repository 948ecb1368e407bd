// What a researcher can claim about two records.
import unicode

// Names and sources are printed, one to a line, so they can't hold a line break or drive a
// terminal.
fn is_printable(text: Str) -> Bool { text.char_list().all(char => not char.is_unsafe_to_print()) }

fn is_name(text: Str) -> Bool {
  not text.is_empty() and unicode.trim(text).size == text.size and is_printable(text)
}

fn is_remark(text: Str) -> Bool { not unicode.trim(text).is_empty() and is_printable(text) }

// The name of a record, such as a baptism entry or a will.
pub type Record = Text
  where is_name(it),
    "a record's name can't be empty, begin or end with a space, or have control characters"

// The same complaint, for a name in a file. A type's message can't be a constant, so a test keeps
// the two alike.
pub const bad_name =
  "a record's name can't be empty, begin or end with a space, or have control characters"

// A claim's source, or the reason for a withdrawal or a restoration.
pub type Remark = Text where is_remark(it), "can't be blank, or have control characters"

// Claims are numbered from 1, in the order that they were made.
pub type Number = Int where it >= 1, "claims are numbered from 1"

pub table Kind | phrase: Str {
  same         | "is the same person as"
  different    | "is a different person from"
}

pub data Claim { kind: Kind, first: Record, second: Record, source: Remark } where first != second

pub const named_twice = "a claim can't name one record twice"

// The same claim, with its records named in the other order.
pub fn Claim.reversed(self) -> Claim { Claim { ..self, first: @second, second: @first } }

test "a record's name is one line with no space around it" {
  expect Record.of("will of Åsa Lindqvist, 1911") is not none
  expect Record.of(each("", " will", "will\u{a0}", "a\nb", "a\tb", "a\u{1b}[0m")) is none
}

test "a source has to say something" {
  expect Remark.of("parish register, folio 12") is not none
  expect Remark.of(each("", "  ", "two\nlines")) is none
}
