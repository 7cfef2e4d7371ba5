import unicode
import ./samples { Gap }

fn parsed(text: Str) -> List<Text> {
  parse(text, name => name is "A" | "B").map(tie => "{tie.who} is {tie.kind.name} of {tie.of}")
}

test "each tie is kept once" {
  expect parsed(
    "A,spouse,B\nB,spouse,A\n~Gran,parent,A\n~Gran,parent,A\nA,guardian,B\nB,guardian,A"
  ) == ["A is spouse of B", "~Gran is parent of A", "A is guardian of B", "B is guardian of A"]
}

test "a mistake is refused with its line" {
  row = each(
    "A,parent",
    "A,parent,B,A",
    "A,cousin,B",
    "A,parent,Z",
    "a,parent,B",
    "~,parent,A",
    "\"~a\nb\",parent,A",
    ",parent,A",
    "A,sibling,A",
  )
  expect parsed("A,spouse,B\n{row}") fails rows.Mistake { line: 2, .. }
}

test "a label that's spelled two ways is refused, and not taken for two people" {
  again = each("~Jean\u{a0}Mulenzi", "~Jean Mulenzi\u{200b}", "~ Jean Mulenzi", "~Jean MULENZI")
  expect parsed("~Jean Mulenzi,parent,A\n{again},parent,B") fails rows.Mistake { line: 2, message }
    and message.contains("line 1")
}

data Spelling { is_accented: Bool, is_parent: Bool, letters: [(Gap, Bool); 3] }

fn typed_label(word: Str, letters: [(Gap, Bool)]) -> Text {
  var label = "~"
  for at, letter in word.char_list() {
    (gap, is_capital) = letters[at]
    label += gap.text + if is_capital { unicode.upper("{letter}") } else { "{letter}" }
  }

  label
}

fn Spelling.label(self) -> Text {
  typed_label(if @is_accented { "zoé" } else { "zoe" }, @letters)
}

fn Spelling.row(self, other: Str) -> Text {
  if @is_parent { "{@label()},parent,{other}" } else { "{other},guardian,{@label()}" }
}

test "two labels pass just if they're the same or have different letters" (
  a: Spelling,
  b: Spelling,
) {
  second = each(a, b)
  text = "{a.row("A")}\n{second.row("B")}"
  if a.label() == second.label() or a.is_accented != second.is_accented {
    expect parsed(text).size == 2
  } else {
    expect parsed(text) fails rows.Mistake { line: 2, .. }
  }
}

test "~unknown is refused in any spelling and any tie, but a longer label isn't" (
  letters: [(Gap, Bool); 7],
  kind: Kind,
  is_first: Bool,
) {
  more = each("", " father of B", "2")
  label = typed_label("unknown", letters) + more
  row = if is_first { "{label},{kind.name},B" } else { "B,{kind.name},{label}" }
  if more.is_empty() {
    expect parsed("A,spouse,B\n{row}\n~UNKNOWN,parent,A") fails rows.Mistake { line: 2, message }
      and message.contains(label)
  } else {
    expect parsed("A,spouse,B\n{row}").size == 2
  }
}
