// A field as a spreadsheet quotes it.
fn in_quotes(text: Str) -> Text {
  var field = `"`
  for char in text.chars {
    field.add(if char == '"' { `""` } else { "{char}" })
  }

  field + `"`
}

fn line_in_quotes(fields: [Str]) -> Text { fields.map(field => in_quotes(field)).join("\t") }

test "any claim or instruction is read back exactly once it's quoted" (
  stated: Claim,
  number: Number,
) {
  line = line_in_quotes([stated.kind.name, stated.first, stated.second, stated.source])
  expect parse_line(line) == stated
  expect parse_instruction(line) == :make(stated)
  expect parse_instruction(line_in_quotes(["withdraw", "{number}"])) == :withdraw(number)
  expect parse_instruction(line_in_quotes(["discredit", stated.source]))
    == :discredit(stated.source)
}

// Every text of up to eight letters and quotation marks.
fn short_texts() -> List<Text> {
  var texts = List<Text>()
  for size in 1..=8 {
    for marks in 0..1 << size {
      texts.push(
        List.filled_by(size, at => if (marks >> at) % 2 == 1 { `"` } else { "é" }).join("")
      )
    }
  }

  texts
}

test "a field is the text that it quotes, or else is taken as written" {
  texts = short_texts()
  quoting = Map.of(texts, text => (in_quotes(text), text))
  for field in texts.filter(text => text != `""`) {
    meant = quoting.get(field) else field
    expect parse_line("same\t{field}\tb\t{field}")
      == Claim { kind: :same, first: meant, second: "b", source: meant }
  }
}

test "the usual checks apply to what's quoted, and a tab always separates" {
  expect parse_line(line_in_quotes(["same", each("", " a", "a\r"), "b", "x"])) fails :bad_record
  expect parse_line(line_in_quotes(["same", "a", "b", each("", " ")])) fails :bad_source
  expect parse_line("same\ta\t{in_quotes("a")}\tx") fails :one_record
  expect parse_line(line_in_quotes(["same", "a", "b", "x\ty"])) fails :field_count
  expect parse_line("same\t{in_quotes("a\tb")}\tx")
    == Claim { kind: :same, first: `"a`, second: `b"`, source: "x" }
  expect parse_line(in_quotes(each("", "# a comment"))) fails :field_count
}
