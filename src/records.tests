expect ["a", "body/3/bust", "yarn/4-ply/0", "offset/-2", "Size_XL"].all(key => is_key(key))
expect not ["", "/a", "a/", "a//b", "a b", "a/03", "a/-0", "a/1.5", "größe"].any(key => is_key(key))

test "a file of records may have comments, blank lines and a byte-order mark" {
  expect parse("\u{feff}a = 1\r\n\n# sizes\nb/2=-7  # cm\na = 3")
    == Map.of_pairs([("a", 3), ("b/2", -7)])
}

test "a line that isn't a record is refused" {
  line = each("a", "a =", "= 1", "a = 1.5", "a b = 1", "a = 9223372036854775808")
  expect parse("ok = 1\n{line}") fails BadLine { line: 2 }
}

test "a listing puts numbers in order, and keeps to whole parts of a key" {
  records = parse("s/10 = 1\ns/2/a = 2\nsizes = 3\ns = 4")
  expect listing(records) == "s = 4\ns/2/a = 2\ns/10 = 1\nsizes = 3\n"
  expect listing(records, "s") == "s = 4\ns/2/a = 2\ns/10 = 1\n"
}

test "a listing puts words after numbers" {
  expect listing(parse("y/wool = 0\ny/2-ply = 0\ny/10 = 0"))
    == "y/10 = 0\ny/2-ply = 0\ny/wool = 0\n"
}

test "a listing puts negative numbers in order" {
  expect listing(parse("row/0 = 0\nrow/-1 = 0\nrow/-10 = 0\nrow/-2 = 0"))
    == "row/-10 = 0\nrow/-2 = 0\nrow/-1 = 0\nrow/0 = 0\n"
}

test "a table is listed by its rows and then its columns" (cells: List<(Int, Int)>) {
  records = Map.of(cells, ((row, column)) => ("chart/{row}/{column}", 0))
  in_order = Set.of(cells).keys().sorted()
  expect listing(records) == in_order.map(((row, column)) => "chart/{row}/{column} = 0\n").join("")
}

test "a listing reads back" (entries: List<(Int, Int)>) {
  records = Map.of(entries, ((size, value)) => ("size/{size}", value))
  expect parse(listing(records)) == records
}
