import ./parser

fn writers_of(key: Text, sources: [Text]) -> List<Int> {
  var writers = Writers()
  for at, source in sources { writers.add(at, parser.parse(source)) }
  writers.of_keys([key]).keys().sorted()
}

test "a script could write a key in any branch or loop, even one that never runs" {
  expect writers_of("a", [
    `if 0 { [a] = 1 }`,
    `x = [a]  [b] = 1`,
    `if 1 {} else if 1 {} else { for i in 1 to 0 { [a] = 1 } }`,
  ]) == [0, 2]
}

test "braces stand for any number, and for nothing else" {
  (key, writers) = each(
    ("t/1/a", "0 1"),
    ("t/-7/a", "0"),
    ("t/top/a", "2"),
    ("t/99999999999999999999/a", ""),
    ("t/1", ""),
    ("t/1/a/b", ""),
  )
  sources: List<Text> = [`i = 1  [t/{i}/a] = 1`, "[t/1/a] = 1", "[t/top/a] = 1"]
  expect writers_of(key, sources).map(at => "{at}").join(" ") == writers
}
