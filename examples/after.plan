# The same query, after an index was dropped.
Nested Loop loops=1 time=905
  Aggregate loops=1 time=12
    CTE Scan on recent loops=1 time=5
      @recent loops=0
  Sort loops=1 time=889
    Hash Join loops=1 time=859
      Hash loops=1 time=13
        Seq Scan on customers loops=1 time=10
      CTE Scan on recent loops=1 time=826
        @recent loops=1

@recent:
  Nested Loop loops=1 time=820
    Seq Scan on orders loops=1 time=15
    Seq Scan on payments loops=2000 time=0.4
