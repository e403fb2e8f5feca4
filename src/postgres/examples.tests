// Whole plans from PostgreSQL, and what the command prints for them.
import server/scenarios
import ../helpers { expect_refusal, expect_report }

test "two plans are read as psql prints them, and their small changes can be gathered"
    with scenarios {
  before = """
                                                                                  QUERY PLAN                                                                              
    ----------------------------------------------------------------------------------------------------------------------------------------------------------------------
     Limit  (cost=10372.55..10372.56 rows=5 width=42) (actual time=17.297..17.302 rows=5 loops=1)
       Buffers: shared hit=12947 read=879
       ->  Sort  (cost=10372.55..10372.80 rows=100 width=42) (actual time=17.296..17.298 rows=5 loops=1)
             Sort Key: (sum(p.amount)) DESC
             Sort Method: top-N heapsort  Memory: 25kB
             Buffers: shared hit=12947 read=879
             ->  GroupAggregate  (cost=10358.38..10370.88 rows=100 width=42) (actual time=16.966..17.260 rows=100 loops=1)
                   Group Key: c.name
                   Buffers: shared hit=12944 read=879
                   ->  Sort  (cost=10358.38..10362.13 rows=1500 width=14) (actual time=16.951..17.020 rows=1500 loops=1)
                         Sort Key: c.name
                         Sort Method: quicksort  Memory: 131kB
                         Buffers: shared hit=12944 read=879
                         ->  Nested Loop  (cost=5.05..10279.25 rows=1500 width=14) (actual time=0.050..16.394 rows=1500 loops=1)
                               Buffers: shared hit=12941 read=879
                               ->  Nested Loop  (cost=4.62..8880.78 rows=2999 width=14) (actual time=0.033..5.791 rows=3000 loops=1)
                                     Buffers: shared hit=3260 read=60
                                     ->  Index Scan using customers_pkey on customers c  (cost=0.29..80.27 rows=100 width=14) (actual time=0.012..0.271 rows=100 loops=1)
                                           Index Cond: (id < 2000)
                                           Filter: (region = 3)
                                           Rows Removed by Filter: 1899
                                           Buffers: shared hit=15 read=5
                                     ->  Bitmap Heap Scan on orders o  (cost=4.34..87.71 rows=30 width=8) (actual time=0.009..0.051 rows=30 loops=100)
                                           Recheck Cond: (customer_id = c.id)
                                           Heap Blocks: exact=3000
                                           Buffers: shared hit=3245 read=55
                                           ->  Bitmap Index Scan on orders_customer  (cost=0.00..4.33 rows=30 width=0) (actual time=0.005..0.005 rows=30 loops=100)
                                                 Index Cond: (customer_id = c.id)
                                                 Buffers: shared hit=245 read=55
                               ->  Index Scan using payments_order on payments p  (cost=0.42..0.46 rows=1 width=8) (actual time=0.003..0.003 rows=0 loops=3000)
                                     Index Cond: (order_id = o.id)
                                     Buffers: shared hit=9681 read=819
     Planning:
       Buffers: shared hit=306 read=22
     Planning Time: 0.918 ms
     Execution Time: 17.396 ms
    (36 rows)

    """
  after = """
                                                                                        QUERY PLAN                                                                                    
    ----------------------------------------------------------------------------------------------------------------------------------------------------------------------------------
     Limit  (cost=17371.63..17371.64 rows=5 width=42) (actual time=141.610..141.616 rows=5 loops=1)
       Buffers: shared hit=5470
       ->  Sort  (cost=17371.63..17371.88 rows=100 width=42) (actual time=141.609..141.613 rows=5 loops=1)
             Sort Key: (sum(p.amount)) DESC
             Sort Method: top-N heapsort  Memory: 25kB
             Buffers: shared hit=5470
             ->  GroupAggregate  (cost=17357.47..17369.97 rows=100 width=42) (actual time=141.149..141.564 rows=100 loops=1)
                   Group Key: c.name
                   Buffers: shared hit=5467
                   ->  Sort  (cost=17357.47..17361.22 rows=1500 width=14) (actual time=141.130..141.228 rows=1500 loops=1)
                         Sort Key: c.name
                         Sort Method: quicksort  Memory: 131kB
                         Buffers: shared hit=5467
                         ->  Hash Join  (cost=11516.34..17278.34 rows=1500 width=14) (actual time=84.916..140.428 rows=1500 loops=1)
                               Hash Cond: (p.order_id = o.id)
                               Buffers: shared hit=5464
                               ->  Seq Scan on payments p  (cost=0.00..4622.00 rows=300000 width=8) (actual time=0.004..24.421 rows=300000 loops=1)
                                     Buffers: shared hit=1622
                               ->  Hash  (cost=11478.85..11478.85 rows=2999 width=14) (actual time=84.885..84.888 rows=3000 loops=1)
                                     Buckets: 4096  Batches: 1  Memory Usage: 173kB
                                     Buffers: shared hit=3842
                                     ->  Hash Join  (cost=81.52..11478.85 rows=2999 width=14) (actual time=0.270..84.214 rows=3000 loops=1)
                                           Hash Cond: (o.customer_id = c.id)
                                           Buffers: shared hit=3842
                                           ->  Seq Scan on orders o  (cost=0.00..9822.00 rows=600000 width=8) (actual time=0.003..40.873 rows=600000 loops=1)
                                                 Buffers: shared hit=3822
                                           ->  Hash  (cost=80.27..80.27 rows=100 width=14) (actual time=0.248..0.249 rows=100 loops=1)
                                                 Buckets: 1024  Batches: 1  Memory Usage: 13kB
                                                 Buffers: shared hit=20
                                                 ->  Index Scan using customers_pkey on customers c  (cost=0.29..80.27 rows=100 width=14) (actual time=0.011..0.227 rows=100 loops=1)
                                                       Index Cond: (id < 2000)
                                                       Filter: (region = 3)
                                                       Rows Removed by Filter: 1899
                                                       Buffers: shared hit=20
     Planning:
       Buffers: shared hit=328
     Planning Time: 0.743 ms
     Execution Time: 141.702 ms
    (38 rows)

    """
  report = """
    Total: 17.302 -> 141.616 (+124.314). All times are in milliseconds.

     change  own before  own after  loops       lines  match      operator                                                             notes
    +42.672       0.420     43.092  1           18/24  uncertain  Nested Loop -> Hash Join                                             replaced
    +36.273       4.600     40.873  100 -> 1    25/27  uncertain  Bitmap Heap Scan on orders -> Seq Scan on orders                     replaced
    +29.516       1.603     31.119  1           16/16  uncertain  Nested Loop -> Hash Join                                             replaced
    +15.421       9.000     24.421  3,000 -> 1  32/19  uncertain  Index Scan using payments_order on payments -> Seq Scan on payments  replaced
     +0.674           -      0.674  1           -/21   new        Hash
     -0.500       0.500          -  100         29/-   removed    Bitmap Index Scan on orders_customer
     +0.174       0.626      0.800  1           12/12  matched    Sort
     +0.096       0.240      0.336  1           9/9    matched    GroupAggregate
     -0.044       0.271      0.227  1           20/32  matched    Index Scan using customers_pkey on customers
     +0.022           -      0.022  1           -/29   new        Hash
     +0.011       0.038      0.049  1           5/5    matched    Sort
     -0.001       0.004      0.003  1           3/3    matched    Limit

    replaced: it has a different name, but reads the same tables
    """
  expect_report(before, after, report)

  short_report = """
    Total: 17.302 -> 141.616 (+124.314). All times are in milliseconds.

     change  own before  own after  loops       lines  match      operator                                                             notes
    +42.672       0.420     43.092  1           18/24  uncertain  Nested Loop -> Hash Join                                             replaced
    +36.273       4.600     40.873  100 -> 1    25/27  uncertain  Bitmap Heap Scan on orders -> Seq Scan on orders                     replaced
    +29.516       1.603     31.119  1           16/16  uncertain  Nested Loop -> Hash Join                                             replaced
    +15.421       9.000     24.421  3,000 -> 1  32/19  uncertain  Index Scan using payments_order on payments -> Seq Scan on payments  replaced
     +0.432       1.679      2.111  -           -      -          8 small changes

    replaced: it has a different name, but reads the same tables
    """
  expect_report(before, after, short_report, "--min-change 1")
}

test "the two files may differ in format" with scenarios {
  before = """
    Nested Loop loops=1 time=50
      Seq Scan on shop."Sign on (old) log" loops=1 time=8
      Index Scan Backward using orders_pkey on shop.orders loops=200 time=0.2
    """
  after = """
    Nested Loop (actual time=11.000..11.500 rows=0.00 loops=1)
      ->  Seq Scan on shop."Sign on (old) log" l (actual time=10.900..11.000 rows=0.00 loops=1)
            Filter: (l.note = '-> x (never executed)'::text)
            Rows Removed by Filter: 1000
      ->  Index Scan Backward using orders_pkey on shop.orders o (never executed)
            Index Cond: (o.id = l.id)
    Planning Time: 0.311 ms
    Trigger for constraint notes_fkey: time=89.783 calls=20
    Execution Time: 101.615 ms
    """
  report = """
    Total: 50.000 -> 11.500 (-38.500). All times are in milliseconds.

     change  own before  own after  loops     lines  match    operator                                              notes
    -40.000      40.000      0.000  200 -> 0  3/5    matched  Index Scan Backward using orders_pkey on shop.orders
     +3.000       8.000     11.000  1         2/2    matched  Seq Scan on shop."Sign on (old) log"
     -1.500       2.000      0.500  1         1/1    matched  Nested Loop
    """
  expect_report(before, after, report)
}

test "an arrow in the wrong column is refused" with scenarios {
  before = """
     Hash Join (actual time=41.000..100.000 rows=30 loops=1)
       Hash Cond: (o.customer_id = c.id)
       ->  Seq Scan on orders o (actual time=0.003..20.000 rows=600 loops=1)
       ->  Hash (actual time=40.000..40.000 rows=100 loops=1)
             ->  Seq Scan on customers c (actual time=0.011..30.000 rows=100 loops=1)
    """
  after = """
     Hash Join (actual time=41.000..100.000 rows=30 loops=1)
       Hash Cond: (o.customer_id = c.id)
       ->  Seq Scan on orders o (actual time=0.003..20.000 rows=600 loops=1)
       ->  Hash (actual time=40.000..40.000 rows=100 loops=1)
           ->  Seq Scan on customers c (actual time=0.011..30.000 rows=100 loops=1)
    """
  expect_refusal(
    before,
    after,
    "after.plan: line 5: bad indentation: arrows and labels go two columns right of a parent's name",
  )
}

test "a plan from EXPLAIN without ANALYZE is refused" with scenarios {
  before = """
                                 QUERY PLAN                              
    ---------------------------------------------------------------------
     Aggregate  (cost=378.00..378.01 rows=1 width=8)
       ->  Seq Scan on customers  (cost=0.00..328.00 rows=20000 width=0)
    (2 rows)

    """
  after = """
     Hash Join (actual time=41.000..100.000 rows=30 loops=1)
       Hash Cond: (o.customer_id = c.id)
       ->  Seq Scan on orders o (actual time=0.003..20.000 rows=600 loops=1)
       ->  Hash (actual time=40.000..40.000 rows=100 loops=1)
             ->  Seq Scan on customers c (actual time=0.011..30.000 rows=100 loops=1)
    """
  expect_refusal(
    before,
    after,
    "before.plan: line 3: the operator has no timing: use EXPLAIN ANALYZE with timing on",
  )
}

test "a CTE's scans pay for it between them" with scenarios {
  before = """
    Hash Join (actual time=95.100..110.000 rows=900 loops=1)
      Hash Cond: (a.id = b.id)
      CTE Big r
        ->  HashAggregate (actual time=70.000..80.000 rows=20000 loops=1)
              Group Key: orders.customer_id
              ->  Seq Scan on orders (actual time=0.005..30.000 rows=600000 loops=1)
      ->  CTE Scan on "Big r" a (actual time=0.002..10.000 rows=20000 loops=1)
      ->  Hash (actual time=95.000..95.000 rows=20000 loops=1)
            ->  CTE Scan on "Big r" b (actual time=70.004..90.000 rows=20000 loops=1)
    """
  after = """
    Hash Join (actual time=198.100..215.000 rows=900 loops=1)
      Hash Cond: (a.id = b.id)
      CTE Big r
        ->  HashAggregate (actual time=168.000..180.000 rows=20000 loops=1)
              Group Key: orders.customer_id
              ->  Seq Scan on orders (actual time=0.005..126.000 rows=600000 loops=1)
      ->  CTE Scan on "Big r" a (actual time=0.002..10.000 rows=20000 loops=1)
      ->  Hash (actual time=198.000..198.000 rows=20000 loops=1)
            ->  CTE Scan on "Big r" b (actual time=168.004..190.000 rows=20000 loops=1)
    """
  report = """
    Total: 110.000 -> 215.000 (+105.000). All times are in milliseconds.

     change  own before  own after  loops  lines  match    operator             notes
    +96.000      30.000    126.000  1      6/6    matched  Seq Scan on orders
     +4.000      50.000     54.000  1      4/4    matched  HashAggregate
     +3.000       5.000      8.000  1      8/8    matched  Hash
     +2.000       5.000      7.000  1      1/1    matched  Hash Join
     +1.000      18.000     19.000  1      9/9    matched  CTE Scan on "Big r"  estimated
     -1.000       2.000      1.000  1      7/7    matched  CTE Scan on "Big r"  estimated

    estimated: a plan doesn't say how much of a shared subplan it ran
    """
  expect_report(before, after, report)
}

test "an InitPlan is paid for by the operator that names it" with scenarios {
  before = """
    Sort (actual time=199.000..200.000 rows=300 loops=1)
      Sort Key: o.day
      InitPlan 1 (returns $1)
        ->  Aggregate (actual time=90.000..90.000 rows=1 loops=1)
              ->  Seq Scan on payments (actual time=0.002..40.000 rows=300000 loops=1)
      InitPlan 2 (returns $10)
        ->  Function Scan on today t (actual time=2.000..2.000 rows=1 loops=1)
      ->  Seq Scan on orders o (actual time=90.100..190.000 rows=300 loops=1)
            Filter: ((total > $1) AND (note <> '$10'::text) AND (SubPlan 3))
            SubPlan 3
              ->  Index Only Scan using customers_pkey on customers c (actual time=0.010..0.020 rows=1 loops=1000)
                    Index Cond: (id = o.customer_id)
    """
  after = """
    Sort (actual time=314.000..315.000 rows=300 loops=1)
      Sort Key: o.day
      InitPlan 1
        ->  Aggregate (actual time=192.000..192.000 rows=1 loops=1)
              ->  Seq Scan on payments (actual time=0.002..140.000 rows=300000 loops=1)
      InitPlan 10
        ->  Function Scan on today t (actual time=2.500..2.500 rows=1 loops=1)
      ->  Seq Scan on orders o (actual time=192.100..305.000 rows=300 loops=1)
            Filter: ((total > (InitPlan 1).col1) AND (note <> '$10'::text) AND (SubPlan 3))
            SubPlan 3
              ->  Index Only Scan using customers_pkey on customers c (actual time=0.010..0.030 rows=1 loops=1000)
                    Index Cond: (id = o.customer_id)
    """
  report = """
    Total: 200.000 -> 315.000 (+115.000). All times are in milliseconds.

      change  own before  own after  loops  lines  match    operator                                           notes
    +100.000      40.000    140.000  1      5/5    matched  Seq Scan on payments
     +10.000      20.000     30.000  1,000  11/11  matched  Index Only Scan using customers_pkey on customers
      +3.000      80.000     83.000  1      8/8    matched  Seq Scan on orders
      +2.000      50.000     52.000  1      4/4    matched  Aggregate
      +0.500       2.000      2.500  1      7/7    matched  Function Scan on today
      -0.500       8.000      7.500  1      1/1    matched  Sort
    """
  expect_report(before, after, report)
}

test "workers' times are scaled to their Gather's" with scenarios {
  before = """
                                                   QUERY PLAN                                               
    --------------------------------------------------------------------------------------------------------
     Finalize Aggregate (actual time=76.512..79.730 rows=1 loops=1)
       InitPlan 1 (returns $1)
         ->  Finalize Aggregate (actual time=21.217..21.364 rows=1 loops=1)
               ->  Gather (actual time=21.092..21.350 rows=3 loops=1)
                     Workers Planned: 2
                     Workers Launched: 2
                     ->  Partial Aggregate (actual time=18.057..18.059 rows=1 loops=3)
                           ->  Parallel Seq Scan on payments (actual time=0.014..7.223 rows=100000 loops=3)
       ->  Gather (actual time=76.279..79.569 rows=3 loops=1)
             Workers Planned: 2
             Params Evaluated: $1
             Workers Launched: 2
             ->  Partial Aggregate (actual time=50.760..50.761 rows=1 loops=3)
                   ->  Parallel Seq Scan on orders (actual time=0.010..39.222 rows=191171 loops=3)
                         Filter: (total > $1)
                         Rows Removed by Filter: 8829
     Planning Time: 0.407 ms
     Execution Time: 79.852 ms
    (18 rows)

    """
  after = """
                                                  QUERY PLAN                                               
    -------------------------------------------------------------------------------------------------------
     Finalize Aggregate (actual time=57.477..61.017 rows=1 loops=1)
       InitPlan 1 (returns $1)
         ->  Finalize Aggregate (actual time=17.883..18.038 rows=1 loops=1)
               ->  Gather (actual time=17.714..18.019 rows=5 loops=1)
                     Workers Planned: 4
                     Workers Launched: 4
                     ->  Partial Aggregate (actual time=13.427..13.428 rows=1 loops=5)
                           ->  Parallel Seq Scan on payments (actual time=0.010..5.381 rows=60000 loops=5)
       ->  Gather (actual time=57.293..60.849 rows=4 loops=1)
             Workers Planned: 4
             Params Evaluated: $1
             Workers Launched: 3
             ->  Partial Aggregate (actual time=34.699..34.700 rows=1 loops=4)
                   ->  Parallel Seq Scan on orders (actual time=0.011..27.264 rows=143378 loops=4)
                         Filter: (total > $1)
                         Rows Removed by Filter: 6622
     Planning Time: 0.388 ms
     Execution Time: 61.142 ms
    (18 rows)

    """
  report = """
    Total: 79.730 -> 61.017 (-18.713). All times are in milliseconds.

     change  own before  own after  loops   lines  match    operator                       notes
    -11.958      39.222     27.264  3 -> 4  16/16  matched  Parallel Seq Scan on orders    parallel
     -4.103      11.539      7.436  3 -> 4  15/15  matched  Partial Aggregate              parallel
     -2.789      10.836      8.047  3 -> 5  9/9    matched  Partial Aggregate              parallel
     -1.842       7.223      5.381  3 -> 5  10/10  matched  Parallel Seq Scan on payments  parallel
     +1.300       3.291      4.591  1       6/6    matched  Gather
     +0.667       7.444      8.111  1       11/11  matched  Gather
     +0.007       0.161      0.168  1       3/3    matched  Finalize Aggregate
     +0.005       0.014      0.019  1       5/5    matched  Finalize Aggregate

    parallel: several processes ran it at once, so its time is their average
    """
  expect_report(before, after, report)
}

test "a row is marked if it's scaled in either plan" with scenarios {
  before = """
    Append (actual time=0.010..60.000 rows=400000 loops=1)
      ->  Seq Scan on events_a events_1 (actual time=0.006..38.000 rows=300000 loops=1)
      ->  Seq Scan on events_b events_2 (actual time=0.009..10.000 rows=100000 loops=1)
    """
  after = """
    Gather (actual time=0.300..35.000 rows=400000 loops=1)
      Workers Planned: 2
      Workers Launched: 1
      ->  Parallel Append (actual time=0.011..31.000 rows=200000 loops=2)
            Worker 0:  actual time=0.012..30.900 rows=190000 loops=1
            ->  Parallel Seq Scan on events_a events_1 (actual time=0.006..20.000 rows=150000 loops=2)
            ->  Parallel Seq Scan on events_b events_2 (actual time=0.009..10.001 rows=100000 loops=1)
    """
  report = """
    Total: 60.000 -> 35.000 (-25.000). All times are in milliseconds.

     change  own before  own after  loops   lines  match      operator                                               notes
    -18.000      38.000     20.000  1 -> 2  2/6    uncertain  Seq Scan on events_a -> Parallel Seq Scan on events_a  replaced, parallel
     -6.001      12.000      5.999  1 -> 2  1/4    uncertain  Append -> Parallel Append                              replaced, parallel
     -4.999      10.000      5.001  1       3/7    uncertain  Seq Scan on events_b -> Parallel Seq Scan on events_b  replaced, parallel
     +4.000           -      4.000  1       -/1    new        Gather

    replaced: it has a different name, but reads the same tables
    parallel: several processes ran it at once, so its time is their average
    """
  expect_report(before, after, report)
}

test "two operators that share a line are refused" with scenarios {
  before = """
    Limit (actual time=0.010..600.000 rows=1 loops=1)
      ->  Sort (actual time=0.010..590.000 rows=1 loops=1)
            ->  Seq Scan on orders (actual time=0.010..40.000 rows=1 loops=1)
    """
  after = """
    Limit (actual time=0.010..600.000 rows=1 loops=1)
      ->  Sort (actual time=0.010..590.000 rows=1 loops=1)        ->  Seq Scan on orders (actual time=0.010..40.000 rows=1 loops=1)
    """
  problem = "an operator needs a line of its own, and a line break may have been lost"
  expect_refusal(before, after, "after.plan: line 2: {problem}")
}
