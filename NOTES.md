# Notes

## Open questions about the spec
- **Which nodes are "eligible"?** Taken to be those that are up, aren't draining, and have any room.
- **What if a stretch is wider than the eligible nodes?** It's narrowed, so that three machines can still take writes while one is off. Refusing the write would be the other choice.
- **Is a hole on an unavailable node an error?** Yes, once its stretch has been placed, since only that node knows which of its bytes were written. A stretch that was never written has no nodes, and reads as zeros.

## Rules that must always hold
1. Each byte of a file has exactly one place, on one node, and shares it with no other byte.
2. A new stretch goes to the eligible nodes with the most room.
3. Data on an unavailable node gives an error, and is never mistaken for a hole of zeros.
4. I read back what I last wrote, and zeros where I wrote nothing, however the file has been restriped.
5. A read asks each node at most once, for exactly the bytes that it needs.
6. A write or a restripe that's refused changes nothing, and no node holds more than its capacity.
7. A file that's been restriped away from a node no longer needs that node.
