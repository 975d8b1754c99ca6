import ./parser

fn writers_of(key: Text, sources: [Text]) -> List<Int> {
  var writers = Writers()
  for at, source in sources { writers.add(at, parser.parse(source)) }
  writers.of_keys([key]).keys().sorted()
}

test "a script could write a key in any branch or loop, even one that never runs" {
  expect writers_of("a", [
    `if 0 { [a] = 1 }`,
    `x = [a]  [b] = 1`,
    `if 1 {} else if 1 {} else { for i in 1 to 0 { [a] = 1 } }`,
  ]) == [0, 2]
}

test "braces stand for any number, and for nothing else" {
  (key, writers) = each(
    ("t/1/a", "0 1"),
    ("t/-7/a", "0"),
    ("t/top/a", "2"),
    ("t/99999999999999999999/a", ""),
    ("t/1", ""),
    ("t/1/a/b", ""),
  )
  sources: List<Text> = [`i = 1  [t/{i}/a] = 1`, "[t/1/a] = 1", "[t/top/a] = 1"]
  expect writers_of(key, sources).map(at => "{at}").join(" ") == writers
}

fn could_feed(writer: Str, reader: Str) -> Bool {
  var writers = Writers()
  writers.add(0, parser.parse(writer))
  writers.suppliers_of(parser.parse(reader)) == [0]
}

const key_parts: List<Text> = ["a", "1", "2", `{i}`]

test "a write could feed a read just if some numbers in their braces make the keys the same" {
  written = [each(key_parts), each(key_parts)]
  wanted = [each(key_parts), each(key_parts)]
  could_match = [0, 1].all(at => {
    ["1", "2"].any(n => written[at].replace(`{i}`, n) == wanted[at].replace(`{i}`, n))
  })

  expect could_feed("i = 1  [{written.join("/")}] = 1", "i = 1  x = [{wanted.join("/")}]")
    == could_match
}

test "a read counts wherever it is, unless the script is sure to have written that key" {
  (reader, counts) = each(
    ("[a] = [t/1]", true),
    (`if exists [t/1] {}`, true),
    (`if 1 {} else { x = 0 and [t/1] }`, true),
    (`for i in [t/1] to 0 {}`, true),
    (`for i in 1 to [t/1] {}`, true),
    ("[t/1] = [t/1]", true),
    ("[t/1] = 1", false),
    (`[t/1] = 1  if 1 { [t/1] = 2 }  if 1 { x = [t/1] }`, false),
    (`if 1 { [t/1] = 1 }  x = [t/1]`, true),
    (`if 1 { [t/1] = 1 } else { x = [t/1] }`, true),
    (`if 1 { [t/1] = 1 } else { [t/1] = 2 }  x = [t/1]`, false),
    (`for i in 1 to 0 { [t/1] = 1 }  x = [t/1]`, true),
    (`for i in 2 to 3 { [t/{i}] = 1  x = [t/{i}] }`, false),
    (`for i in 2 to 3 { [t/{i}] = 1 }  for i in 1 to 3 { x = [t/{i}] }`, true),
    (`for i in 2 to 3 { [t/{i}] = 1  for j in 1 to 3 { x = [t/{j}] } }`, true),
    (`i = 2  [t/{i}] = 1  i = 1  x = [t/{i}]`, true),
  )
  expect could_feed("[t/1] = 1", reader) == counts
}

test groups {
  [[1], [2], []]         => [[2], [1], [0]]
  [[0], [], [2]]         => [[0], [1], [2]]
  [[2], [2, 3], [1], []] => [[3], [1, 2], [0]]
}
