fn read(style: Str) -> Text {
  parse(style).map(each => "{each.name}={each.value}").join("|")
}

test "names and values are trimmed, and only a custom property keeps its capitals" {
  expect read(" COLOR : Red ;; junk; --Gap:é 2 ; /* a:b */ top/**/: 0 /* c")
    == "color=Red|--Gap=é 2|top=0"
  expect read(`a:x\ ;b:\é`) == `a=x\ |b=\é`
}

test "what's open at the end is closed" {
  expect read("a:f([x 'y;b:c") == "a=f([x 'y;b:c'])"
  expect read(`a:x\`) == "a=x"
}

test "a line break ends a string" { expect read("a:'x\n;b:c") == "a='x\n|b=c" }

test "an escaped CR LF doesn't end a string" {
  expect read("a:'x\\\r\ny';b:c") == "a='x\\\r\ny'|b=c"
}

test "a function whose name only ends in url can hold a string" {
  expect read("a:my-url(1 ')');b:c") == "a=my-url(1 ')')|b=c"
}

test "spaces and comments can come before the word important" {
  value = "1!{each("", " ", "\n", "/**/", " /* ! */ ")}important"
  expect values(parse("a:{value};a:2")) == Map.of_pairs([("a", value)])
}

const scraps: List<Text> = [
  "a", "é", ":", ";", " ", "\n", "'", "\"", "\\", "(", ")", "[", "]", "url(", "/", "*",
]

test "any declarations can be written one after another" (picks: List<u8>) {
  declarations = parse("a:" + picks.map(pick => scraps[Int(pick) % scraps.size]).join(""))
  twice = declarations + declarations
  expect parse(twice.map(each => "{each.name}:{each.value}").join(";")) == twice
}

test "of repeats in one style, the last important one wins, or else the last" {
  expect values(parse("a:1;a:2;b:1 ! IMPORTANT;b:2;c:1!important;c:2!important"))
    == Map.of_pairs([("a", "2"), ("b", "1 ! IMPORTANT"), ("c", "2!important")])
}
