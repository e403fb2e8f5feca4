// Checks that PostgreSQL's aliases say which of two like scans is which.
import random { Rng }
import server/scenarios
import ../helpers { expect_report }
import ../matching { match_plans }
import ../parse { parse }
import ../report { compare }

test "the scans of a self-join keep their partners when its inputs are swapped" with scenarios {
  before = """
    Hash Join (actual time=0.010..530.000 rows=1 loops=1)
      Hash Cond: (e.boss = m.id)
      ->  Seq Scan on staff e (actual time=0.010..500.000 rows=1 loops=1)
      ->  Hash (actual time=0.010..15.000 rows=1 loops=1)
            ->  Seq Scan on staff m (actual time=0.010..10.000 rows=1 loops=1)
    """
  after = """
    Hash Join (actual time=0.010..571.000 rows=1 loops=1)
      Hash Cond: (m.id = e.boss)
      ->  Seq Scan on staff m (actual time=0.010..10.000 rows=1 loops=1)
      ->  Hash (actual time=0.010..545.000 rows=1 loops=1)
            ->  Seq Scan on staff e (actual time=0.010..500.000 rows=1 loops=1)
    """
  report = """
    Total: 530.000 -> 571.000 (+41.000). All times are in milliseconds.

     change  own before  own after  loops  lines  match      operator           notes
    +40.000       5.000     45.000  1      4/4    uncertain  Hash               moved
     +1.000      15.000     16.000  1      1/1    matched    Hash Join
      0.000      10.000     10.000  1      5/3    matched    Seq Scan on staff
      0.000     500.000    500.000  1      3/5    matched    Seq Scan on staff

    moved: it has the same name and table, but its inputs or its place changed
    """
  expect_report(before, after, report)
}

test "an alias chooses without its quotes or its ending, even against the times" with scenarios {
  before = """
    Append (actual time=0.010..515.000 rows=1 loops=1)
      ->  Seq Scan on shop.orders "order" (actual time=0.010..10.000 rows=1 loops=1)
      ->  Seq Scan on shop.orders (actual time=0.010..500.000 rows=1 loops=1)
    """
  after = """
    Append (actual time=0.010..498.000 rows=1 loops=1)
      ->  Seq Scan on shop.orders orders_1 (actual time=0.010..12.000 rows=1 loops=1)
      ->  Seq Scan on shop.orders order_1 (actual time=0.010..480.000 rows=1 loops=1)
    """
  report = """
    Total: 515.000 -> 498.000 (-17.000). All times are in milliseconds.

      change  own before  own after  loops  lines  match    operator                 notes
    -488.000     500.000     12.000  1      3/2    matched  Seq Scan on shop.orders
    +470.000      10.000    480.000  1      2/3    matched  Seq Scan on shop.orders
      +1.000       5.000      6.000  1      1/1    matched  Append
    """
  expect_report(before, after, report)
}

const timing = "(actual time=0..1 rows=1 loops=1)"

const table = `"My shop".sales_2024`

// Each list has the ways in which PostgreSQL may write one alias. The first is the table's name.
const spellings: List<List<Text>> = [
  ["", "sales_2024_1", "sales_2024_12"],
  ["e", "e_1", "e_2"],
  ["e1", "e1_1"],
  ["e_x", "e_x_1"],
  [`"order"`, "order_1"],
  [`"Big ""one"""`, `"Big ""one""_3"`],
]

// A plan that scans the table for each of these aliases, with steps above some of the scans, and
// the alias that's on each scan's line.
fn random_plan(aliases: [Int], edit rng: Rng) -> (Text, Map<Int, Int>) {
  var lines: List<Text> = ["Append {timing}"], alias_on_line = Map<Int, Int>()
  for alias in aliases {
    var start = "  "
    for _ in 0..rng.below(3) {
      lines.push("{start}->  {["Hash", "Sort", "Limit"][rng.below(3)]} {timing}")
      start += "      "
    }

    spelling = spellings[alias][rng.below(spellings[alias].size)]
    lines.push("{start}->  Seq Scan on {table} {spelling} {timing}")
    alias_on_line[lines.size] = alias
  }

  (lines.join("\n"), alias_on_line)
}

fn random_aliases(edit rng: Rng) -> List<Int> {
  List.filled_by(1 + rng.below(5), _ => Int(rng.below(spellings.size)))
}

test "two scans that alone have an alias are partners, whatever is above them" (seed: u64) {
  var rng = random.new(seed)
  for _ in 0..10 {
    (was, now) = (random_aliases(edit rng), random_aliases(edit rng))
    (earlier, earlier_aliases) = random_plan(was, edit rng)
    (later, later_aliases) = random_plan(now, edit rng)
    (before, after) = (parse(earlier), parse(later))
    for at, partner in match_plans(before, after).forward {
      alias = earlier_aliases.get(before.nodes[at].operator.line) else continue
      if was.count(other => other == alias) > 1 or now.count(other => other == alias) != 1 {
        continue
      }

      expect partner is some(found) and later_aliases.get(after.nodes[found].operator.line) == alias
    }
  }
}

test "scans whose aliases differ only by PostgreSQL's endings are still alike" {
  forms = spellings[each(0..spellings.size)]
  scans = forms.map(alias => "\n  ->  Seq Scan on {table} {alias} {timing}")
  plan = parse("Append {timing}" + scans.join(""))
  expect compare(plan, plan).count("Seq Scan on {table}  alike\n") == forms.size
}
