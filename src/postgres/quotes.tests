test "a quotation runs to its closing quote, or else to the end of its line" {
  expect quotation_end("a 'b\nc' d", 2) == 7
  expect quotation_end("a 'b\nc d", 2) == 4
  expect quotation_end(`a "b' c`, 2) == 7
}

test "an apostrophe opens a quotation in details, and not among names" {
  expect outside(any_quote, `a 'b' "c" d`) == `a ' " d`
  expect outside(name_quote, `a 'b "c" d`) == `a 'b " d`
  expect split_names(` it's  "a "" b" "c d`, ' ') == ["it's", `"a "" b"`, `"c d`]
}

test "an alias keeps its blanks and doubled quotes, and a label's name doesn't" {
  expect without_quotes(`" a""b "`) == ` a""b `
  expect as_in_label(`" a""b "`) == `a"b`
}
