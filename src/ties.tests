fn parsed(text: Str) -> List<Text> {
  parse(text, name => name is "A" | "B").map(tie => "{tie.who} is {tie.kind.name} of {tie.of}")
}

test "each tie is kept once" {
  expect parsed(
    "A,spouse,B\nB,spouse,A\n~Gran,parent,A\n~Gran,parent,A\nA,guardian,B\nB,guardian,A"
  ) == ["A is spouse of B", "~Gran is parent of A", "A is guardian of B", "B is guardian of A"]
}

test "a mistake is refused with its line" {
  row = each(
    "A,parent",
    "A,parent,B,A",
    "A,cousin,B",
    "A,parent,Z",
    "a,parent,B",
    "~,parent,A",
    "\"~a\nb\",parent,A",
    ",parent,A",
    "A,sibling,A",
  )
  expect parsed("A,spouse,B\n{row}") fails rows.Mistake { line: 2, .. }
}

test "a label that's spelled two ways is refused, and not taken for two people" {
  again = each("~Jean\u{a0}Mulenzi", "~Jean Mulenzi\u{200b}", "~ Jean Mulenzi", "~Jean MULENZI")
  expect parsed("~Jean Mulenzi,parent,A\n{again},parent,B") fails rows.Mistake { line: 2, message }
    and message.contains("line 1")
}
