// Checks that PostgreSQL's aliases say which of two like scans is which.
import random { Rng }
import ../matching { match_plans }
import ../parse { parse }
import ../report { compare }

const timing = "(actual time=0..1 rows=1 loops=1)"

const table = `"My shop".sales_2024`

// Each list has the ways in which PostgreSQL may write one alias. The first is the table's name.
const spellings: List<List<Text>> = [
  ["", "sales_2024_1", "sales_2024_12"],
  ["e", "e_1", "e_2"],
  ["e1", "e1_1"],
  ["e_x", "e_x_1"],
  [`"order"`, "order_1"],
  [`"Big ""one"""`, `"Big ""one""_3"`],
]

// A plan that scans the table for each of these aliases, with steps above some of the scans, and
// the alias that's on each scan's line.
fn random_plan(aliases: [Int], edit rng: Rng) -> (Text, Map<Int, Int>) {
  var lines: List<Text> = ["Append {timing}"], alias_on_line = Map<Int, Int>()
  for alias in aliases {
    var start = "  "
    for _ in 0..rng.below(3) {
      lines.push("{start}->  {["Hash", "Sort", "Limit"][rng.below(3)]} {timing}")
      start += "      "
    }

    spelling = spellings[alias][rng.below(spellings[alias].size)]
    lines.push("{start}->  Seq Scan on {table} {spelling} {timing}")
    alias_on_line[lines.size] = alias
  }

  (lines.join("\n"), alias_on_line)
}

fn random_aliases(edit rng: Rng) -> List<Int> {
  List.filled_by(1 + rng.below(5), _ => Int(rng.below(spellings.size)))
}

test "two scans that alone have an alias are partners, whatever is above them" (seed: u64) {
  var rng = random.new(seed)
  for _ in 0..10 {
    (was, now) = (random_aliases(edit rng), random_aliases(edit rng))
    (earlier, earlier_aliases) = random_plan(was, edit rng)
    (later, later_aliases) = random_plan(now, edit rng)
    (before, after) = (parse(earlier), parse(later))
    for at, partner in match_plans(before, after).forward {
      alias = earlier_aliases.get(before.nodes[at].operator.line) else continue
      if was.count(other => other == alias) > 1 or now.count(other => other == alias) != 1 {
        continue
      }

      expect partner is some(found) and later_aliases.get(after.nodes[found].operator.line) == alias
    }
  }
}

test "scans whose aliases differ only by PostgreSQL's endings are still alike" {
  forms = spellings[each(0..spellings.size)]
  scans = forms.map(alias => "\n  ->  Seq Scan on {table} {alias} {timing}")
  plan = parse("Append {timing}" + scans.join(""))
  expect compare(plan, plan).count("Seq Scan on {table}  alike\n") == forms.size
}
