# Each customer's recent orders, beside the average of all recent orders.
Nested Loop loops=1 time=96
  Hash Join loops=1 time=80
    CTE Scan on recent loops=1 time=46
      @recent loops=1
    Hash loops=1 time=14
      Seq Scan on customers loops=1 time=11
  Aggregate loops=1 time=12
    CTE Scan on recent loops=1 time=5
      @recent loops=0

@recent:
  Nested Loop loops=1 time=40
    Seq Scan on orders loops=1 time=15
    Index Scan on payments loops=2000 time=0.01
