# Notes

## Open questions about the spec
- **Must an early ending include the couple's passage?** The spec asks for the quickest ending, and also says that every route includes the passage. Where the quickest ending would skip it, players get both: that ending, and the quickest that still plays it.
- **What is "the time allowed"?** The expected duration, and 5 seconds either way unless the planner gives other margins.
- **Where may a route begin?** Always at the arrangement's first section.
- **Who uses one service?** One quartet, with the planners whom it gives accounts.

## Rules that must always hold
1. We're never asked to make a join that the arranger hasn't approved, or to stop anywhere but at a marked ending. That goes for early endings too.
2. The couple hear their passage, whole and in order.
3. No section is played more often than its limit, even if we finish early.
4. The bar count is exact.
5. A route fits the time allowed. If none does, I'm told so, and I'm never told so when one does.
6. The quickest ending really is the quickest.
7. Only arrangers change the music, and no planner sees another's weddings.
