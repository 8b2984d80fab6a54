# Notes

## Open questions about the spec
- **Which nodes are "eligible"?** Taken to be those that are up, aren't draining, and have any room. So a node with one byte free joins a wide stretch, and a file that's appended to then fails with `:node_full` until it's restriped away from that node. The other choice is to ask for some least amount of room.
- **What if a stretch is wider than the eligible nodes?** It's narrowed, so that three machines can still take writes while one is off. Refusing the write would be the other choice.
- **Is a hole on an unavailable node an error?** Yes, once its stretch has been placed, since only that node knows which of its bytes were written. A stretch that was never written has no nodes, and reads as zeros.
- **Should a restripe be able to reuse its old copy's room?** It can't, since the new copy is made first. So a file that fills over 40% of three equal nodes can't leave one of them, though the other two could hold it. Freeing as it copies would allow that, but wouldn't be safe on real machines.
- **Should `relieve` move a file that has a stretch on the node, but no bytes there yet?** It does so last, and so only when it's going to miss its limit. That frees nothing there and may narrow the file, but stops it from growing onto the node. Even `relieve(node, 0)` leaves such files when it succeeds, so to retire a node, restripe all of `files_on(node)`.

## Rules that must always hold
1. Each byte of a file has exactly one place, on one node, and shares it with no other byte.
2. A new stretch goes to the eligible nodes with the most room.
3. Data on an unavailable node gives an error, and is never mistaken for a hole of zeros.
4. I read back what I last wrote, and zeros where I wrote nothing, however the file has been restriped.
5. A read asks each node at most once, for exactly the bytes that it needs.
6. A write or a restripe that's refused changes nothing, and no node holds more than its capacity.
7. A file that's been restriped away from a node no longer needs that node.

## Other rules
- Nodes with the same room are chosen by lowest id, and the roomiest gets the stretch's first stripe.
- A new stretch is also narrowed if a node couldn't hold its share of the write, and the write fails only if it fits at no width.
- A stretch keeps its nodes until it's restriped. No room is reserved for it, so a later write can fail with `:node_full` while other nodes have room.
- A write that reaches several new stretches places them in file order, after setting aside the room that the rest of the write needs.
- A restripe places a stretch as if it were new, so it may come out wider or narrower than it was.
- A restripe has to read the stretches that it moves, so it can't rescue data from a node that's down.
- A file can be removed while one of its nodes is down, and its room is freed at once.
- `relieve` passes over files that can't move. If it then misses its limit it fails, and the files that moved stay moved.
- A plan has the size that its file had when it was made. A request fails with `:stale_request` once one of its own stretches is restriped or removed, or any of its plan's holes gets nodes. `assemble` fails so too, unless the file still has each of the plan's bytes in the same place, or with no place.
- `assemble` also fails with `:stale_request` if any part of the file has been written or restriped since one of the replies was fetched. It still takes a reply from a node that has gone down since, whose bytes are still the file's.
- An empty write doesn't make a file longer. Files never shrink, and can grow to the largest Int.
