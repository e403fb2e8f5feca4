// Finds the words that stand for InitPlans, in a label or in an operator's details.
import ./quotes { any_quote, quotation_end }

const word_bytes = ascii_set_where(byte => byte.is_letter() or byte.is_digit() or byte is '_' | '$')

// Returns each name such as `InitPlan 1`, and each result such as `$1`, that's outside quotes.
pub fn mentions(text: Str) -> List<Str> {
  var found = List<Str>(), at: Size = 0
  while at < text.size {
    start = at
    at = token_end(text, start)
    if text[start] == '$' {
      found.push(text[start..at])
    } else if text[start..at] == "InitPlan" and text.get(at) == ' ' {
      found.push(text[start..word_end(text, at + 1)])
    }
  }

  found
}

// A token is a quotation, a word or any other character.
fn token_end(text: Str, start: Size) -> Size {
  if any_quote.has(text[start]) { return quotation_end(text, start) }
  max(word_end(text, start), start + 1)
}

fn word_end(text: Str, start: Size) -> Size {
  var end = start
  while text.get(end) is some(byte) and (word_bytes.has(byte) or byte >= 0x80) { end += 1 }
  end
}

expect mentions("InitPlan 2 (returns $0,$10)") == ["InitPlan 2", "$0", "$10"]
expect mentions("Filter: (a > (InitPlan 10).col1)") == ["InitPlan 10"]
expect mentions("Filter: a$1 é$1 MyInitPlan 1 $1a") == ["$1a"]
expect mentions(`'$1' "InitPlan 1" 'it''s $2' "it's" $3 '"' $4`) == ["$3", "$4"]
expect mentions("Filter: (a = 'x\n$1 y' AND b = $2)") == ["$2"]
expect mentions("Indexes: it's $1\nFilter: $2") == ["$2"]

test "any text can be searched" (text: Text) {
  expect mentions(text).all(word => word.starts_with("$") or word.starts_with("InitPlan "))
}
