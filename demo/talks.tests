test "the options give the same facts for six talks, without opening with them" {
  log = search_log(6)
  plain = argument.explain(log, "clash").lines
  lines = argument.explain(log, "clash", readable).lines
  expect plain[0].role is :given and lines[0].role is :assumed
  expect given(lines) == given(plain)
  expect lines.all(line => line.cites.size <= if line.folded.is_empty() { 6 } else { 4 })
}

fn given(lines: [argument.Line]) -> Set<Text> {
  Set.of(lines.filter(line => line.role is :given).map(line => copy line.statement))
}
