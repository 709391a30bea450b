# Notes

## Open questions
- **Are the two pieces on either side of the intermission adjacent?** SPEC.md says that the
  intermission excuses a shared dancer, and is silent on "pieces that cannot be adjacent". Here
  they aren't adjacent, for any purpose. If two pieces shouldn't meet even across the intermission,
  the producer has to add a rule, such as keeping one of them from opening or closing a half.
- **Which request gives way when several can't all be met?** SPEC.md doesn't say. Here the one
  that's earlier in the file wins, and the report names the requests that stand in the loser's way.
- **What is a request's cost?** Here it's the share of orders that the request removes. That
  depends on what else is granted, so the report gives it twice: for the request alone, and on top
  of the other granted requests.

## Rules that must always hold
1. No offered order puts a dancer in consecutive pieces, unless the intermission separates them.
2. Every offered order has each piece once, and keeps every rule and every granted request.
3. A count is exact: no order that works is left out, and none is counted twice.
4. A request is declared impossible only when it leaves zero orders.
5. Every row and column of the grid sums to the total count.
6. No line of the producer's file is ignored or guessed at. One that isn't understood is an error.
