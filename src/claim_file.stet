// Reads a file of claims. Each line has four fields with tabs between them: "same" or "different",
// two records and a source. Blank lines, and those that begin with #, are skipped. Any field may be
// quoted, as a spreadsheet does it.
//
// A revision's file can also have lines of two fields: "withdraw" and a claim's number, or
// "discredit" and a source.
import ./claims { Claim, Kind, Number, Record, Remark }

pub table Problem | message: Str {
  not_utf8        | "it isn't UTF-8"
  cr_in_comment   | "a comment can't have a carriage return in it. Save the file with LF or CRLF endings"
  field_count     | "expected four fields, with tabs between them"
  bad_kind        | "the first field has to be same or different"
  bad_record      | claims.bad_name
  bad_source      | "a source can't be blank, or have control characters"
  one_record      | claims.named_twice
  bad_instruction | "a line has to begin with same, different, withdraw or discredit, and then a tab"
  not_two_fields  | "expected two fields, with a tab between them"
  bad_number      | "expected a claim's number, in digits. Claims are numbered from 1"
}

const mark = `"`
const two_marks = `""`

spec fn quoted(text: [u8]) -> [u8] { mark.bytes + text.replace(mark, two_marks) + mark.bytes }

fn unquote(field: Str) -> Text {
  // Any text is read back exactly once it's quoted, and any other field is taken as written.
  claim every text: Text {
    if field.bytes == quoted(text.bytes) { result == text }
  }

  claim result == field or field.bytes == quoted(result.bytes)

  inside = field.strip_prefix(mark)?.strip_suffix(mark) else return field
  text = inside.replace(two_marks, mark)
  if text.replace(mark, two_marks) == inside { text } else { field }
}

// Returns none for a blank line or a comment.
fn fields_of(line: [u8]) -> List<Text>? {
  text = line.utf8() else fail Problem.not_utf8
  if text.starts_with("#") and text.has('\r') { fail Problem.cr_in_comment }  // It may hide lines.
  if text.is_blank() or text.starts_with("#") { return none }
  text.split('\t').map(field => unquote(field))
}

// Reads a line of an import's file, or returns none if it's skipped.
pub fn parse_line(line: [u8]) -> Claim? { parse_claim(try fields_of(line)) }

pub type Instruction = make(Claim) | withdraw(Number) | discredit(Remark)

// Reads a line of a revision's file, or returns none if it's skipped.
pub fn parse_instruction(line: [u8]) -> Instruction? {
  fields = try fields_of(line)
  match fields {
    ["same" | "different", ..] => :make(parse_claim(fields))
    ["withdraw", digits] => :withdraw(parse_number(digits) else fail Problem.bad_number)
    ["discredit", source] => :discredit(Remark.of(source) else fail Problem.bad_source)
    ["withdraw" | "discredit", ..] => fail Problem.not_two_fields
    else => fail Problem.bad_instruction
  }
}

fn parse_number(digits: Str) -> Number? { Number.of(try digits.parse_digits(10)) }

fn parse_claim(fields: [Text]) -> Claim {
  [kind_field, first_field, second_field, source_field] = fields else fail Problem.field_count
  kind = Kind.from_name(kind_field) else fail Problem.bad_kind
  first = Record.of(first_field) else fail Problem.bad_record
  second = Record.of(second_field) else fail Problem.bad_record
  source = Remark.of(source_field) else fail Problem.bad_source
  if first == second { fail Problem.one_record }
  Claim { kind, first, second, source }
}

test "a line is a claim, is skipped, or has a problem" {
  expect parse_line("different\twill 7\tburial\tage at death")
    == Claim { kind: :different, first: "will 7", second: "burial", source: "age at death" }
  expect parse_line(each("", " \t", "# a comment")) is none
  expect parse_line(each("# a comment\r", "#\rsame\ta\tb\tx")) fails :cr_in_comment
  expect parse_line([0xff]) fails :not_utf8
  expect parse_line(each("same a b x", "same\ta\tb\tx\ty")) fails :field_count
  expect parse_line("Same\ta\tb\tx") fails :bad_kind
  expect parse_line(each("same\t\tb\tx", "same\ta\tb \tx")) fails :bad_record
  expect parse_line("same\ta\tb\t") fails :bad_source
  expect parse_line("same\ta\ta\tx") fails :one_record
}

test "a revision's line can also withdraw a claim or discredit a source, and an import's can't" {
  expect parse_instruction("same\ta\tb\tx")
    == :make(Claim { kind: :same, first: "a", second: "b", source: "x" })
  expect parse_instruction("withdraw\t12") == :withdraw(12)
  expect parse_instruction("discredit\t Hale tree") == :discredit(" Hale tree")
  expect parse_instruction(each("", "#withdraw\t1")) is none
  expect parse_instruction("different\ta\tb") fails :field_count
  expect parse_instruction(
    each("withdraw", "withdraw\t1\t", "discredit\tx\ty")
  ) fails :not_two_fields
  expect parse_instruction(
    "withdraw\t{each("", "0", "-1", "#1", "1 ", "99999999999999999999")}"
  ) fails :bad_number
  expect parse_instruction("discredit\t ") fails :bad_source
  expect parse_instruction(each("withdraw 1", "Withdraw\t1", "\tx")) fails :bad_instruction
  expect parse_line(each("withdraw\t1", "discredit\tx")) fails :field_count
}
