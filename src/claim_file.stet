// Reads a file of claims. Each line has four fields with tabs between them: "same" or "different",
// two records and a source. Blank lines, and those that begin with #, are skipped.
import ./claims { Claim, Kind, Record, Remark }

pub table Problem | message: Str {
  not_utf8        | "it isn't UTF-8"
  field_count     | "expected four fields, with tabs between them"
  bad_kind        | "the first field has to be same or different"
  bad_record      | "a record's name can't be empty, begin or end with a space, or have control characters"
  bad_source      | "a source can't be blank, or have control characters"
  one_record      | "a claim can't name one record twice"
}

// Returns none for a line that's skipped.
pub fn parse_line(line: [u8]) -> Claim? {
  text = line.utf8() else fail Problem.not_utf8
  if text.is_blank() or text.starts_with("#") { return none }

  [kind_field, first_field, second_field, source_field] =
    text.split('\t').list() else fail Problem.field_count
  kind = Kind.from_name(kind_field) else fail Problem.bad_kind
  first = Record.of(first_field) else fail Problem.bad_record
  second = Record.of(second_field) else fail Problem.bad_record
  source = Remark.of(source_field) else fail Problem.bad_source
  if first == second { fail Problem.one_record }
  Claim { kind, first, second, source }
}

test "a line is a claim, is skipped, or has a problem" {
  expect parse_line("different\twill 7\tburial\tage at death")
    == Claim { kind: :different, first: "will 7", second: "burial", source: "age at death" }
  expect parse_line(each("", " \t", "# a comment")) is none
  expect parse_line([0xff]) fails :not_utf8
  expect parse_line(each("same a b x", "same\ta\tb\tx\ty")) fails :field_count
  expect parse_line("Same\ta\tb\tx") fails :bad_kind
  expect parse_line(each("same\t\tb\tx", "same\ta\tb \tx")) fails :bad_record
  expect parse_line("same\ta\tb\t") fails :bad_source
  expect parse_line("same\ta\ta\tx") fails :one_record
}
