expect parse("FEED Table_7-a 20 500 60")
  == :feed(Load { name: "Table_7-a", plates: 20, soil_grams: 500, celsius: 60 })

expect parse("FEED a 1 0 0") == :feed(Load { name: "a", plates: 1, soil_grams: 0, celsius: 0 })
expect parse("RACK {"a".repeat(64)}") is some(:rack(_))
expect parse("RACK {"a".repeat(65)}") is none

test "a rack's values have to be in range" {
  numbers = each("0 9 9", "21 9 9", "9 501 9", "9 -1 9", "9 9 61", "9 9 1.5", "9 9", "9 9 9 9 9")
  expect parse("FEED a {numbers}") is none
  expect parse("FEED a 9 {"9".repeat(30)} 9") is none
  expect parse("FEED {each("a=b", "é")} 9 9 9") is none
}

expect parse("FEED a 9 9 9 9")
  == :feed(Load { name: "a", plates: 9, soil_grams: 9, celsius: 9, batch: "9" })

test "a batch's name has a rack name's form, and nothing follows it" {
  request = each("FEED a 9 9 9", "BATCH", "REWASHES", "ESTIMATE", "RUSH", "NEXT")
  expect parse("{request} {each("a", "Mains_2-b", "x".repeat(64))}") is not none
  expect parse("{request} {each("x!", "é", "x".repeat(65), "x y")}") is none
}

expect parse(each("BATCH", "REWASHES", "RUSH", "NEXT")) is none

test "no line makes the parser panic" (line: List<u8>) { _ = parse(line) }
