# Notes

## Open questions about the spec
None.

## Rules that must always hold
1. Each byte of a file has exactly one place, on one node, and shares it with no other byte, however the file is cut.
2. A new stretch goes to the eligible nodes with the most room.
3. Data on an unavailable node gives an error, and is never mistaken for a hole of zeros.
4. I read back what I last wrote, and zeros where I wrote nothing or shortened it away, however the file has been cut or restriped.
5. A read asks each node at most once, for exactly the bytes that it needs.
6. A write or a restripe that's refused changes nothing and leaves no cut, and no node holds more than its capacity.
7. A file that's been restriped away from a node no longer needs that node.
8. A restripe that succeeds changes no file's bytes or holes, and leaves the total that the nodes store as it was.
9. Whatever `assemble` gives is what the file holds at that moment. The replies have to come from this cluster's own past, so after going back to an earlier copy, I must plan and fetch again.
10. An append or a restripe is refused for room only if its eligible nodes together have less room than the bytes that it has to store. For a restripe, the moving bytes count as room.
11. A byte inside a file moves only by a restripe.
12. One append or restripe makes fewer cuts than there are nodes.
13. Shortening changes no byte, hole or place before the new end, and no other file.
14. Shortening gives each node back exactly the room of the dropped bytes that it stored.
15. Each byte of a reply is what the file held there when it was fetched.
16. A fetch fails as unavailable only if the file still needs that node for those bytes.
17. A file never has a cut at or past its end.

## Other rules
- A node is eligible if it's up, isn't draining and has any room. There's no least room, so a node with one byte free can join a wide stretch.
- A stretch that's wider than the eligible nodes is narrowed.
- Nodes with the same room are chosen by lowest id, and the roomiest gets the stretch's first stripe.
- A new stretch is also narrowed if a node couldn't hold its share of the write. If it fits at no width, an append or a restripe cuts it, and any other write fails with `:no_room`.
- A stretch keeps its nodes until it's restriped. No room is reserved for it, so a later write that isn't an append can fail with `:node_full` while other nodes have room. That includes one that starts before the file's end and runs past it.
- An append cuts a stretch that has nodes at the first appended byte whose node is down or has no room left, even in the middle of a stripe. A draining node takes its bytes until it's full. A hole that the append leaves before the cut stays with the first part.
- A stretch that's cut because it fits at no width takes the roomiest eligible nodes, as many as its width allows, up to the first byte to be stored whose node has no room left. Holes never cause a cut.
- The rest of a cut stretch is placed as a new one, and may be cut again. If no node is eligible, the call fails with `:no_room`, even if that's because they're all down.
- A file's `layout` includes its cuts. The layout that it was created with, and the other files that share that, don't change.
- A write that reaches several new stretches places them in file order, after setting aside the room that the rest of the write needs.
- A hole in a placed stretch is an error if its node is down, since only that node knows which of its bytes were written. A stretch that was never written has no nodes, and reads as zeros.
- Before a restripe chooses any nodes, the bytes of all of its moving stretches count as room again, each on the node that holds it. So a node that's full only of those is eligible, unless it's down, draining or to be avoided. Stretches that stay, and other files, keep their room. Bytes on their way count against no node.
- A restripe then places its stretches in file order, each as if it were new, so one may come out wider or narrower than it was. It tries no other order or choice of nodes to avoid a cut, and never joins parts.
- Shortening can leave a stretch that has nodes and stores no bytes. A restripe leaves it with no nodes if no eligible node has room left. It then reads as zeros, and is placed afresh when it's next written.
- A stretch may come back to the same nodes. It still counts as restriped, so a kept plan for it is stale.
- A restripe has to read the stretches that it moves, so it can't rescue data from a node that's down.
- A file can be removed or shortened whatever state its nodes are in, and the room is freed at once.
- Shortening drops each cut at or past the new end, whether an append or a restripe made it. The part before runs on, with the nodes that it has, to the next stretch that the file was created with. Those stretches always stay, and so do cuts before the new end.
- Shortening takes the nodes from each stretch that starts at or past the new end. Every other stretch keeps all of its nodes, even if it's left with no bytes.
- `relieve` leaves alone a file that stores no bytes on the node. `files_on` lists such a file and `restripe` moves it, so to retire a node, restripe all of `files_on(node)`.
- `relieve` passes over files that can't move. If it then misses its limit it fails, and the files that moved stay moved.
- A plan has the size that its file had when it was made. A request fails with `:stale_request` once one of its own stretches is restriped, is removed or loses its nodes, or any part of its plan's holes gets nodes, even by an append, or because a cut is dropped and the part before runs on. `assemble` fails so too, unless the file still has each of the plan's bytes in the same place, or with no place. So it refuses a plan that reaches past the file's end.
- A request is also stale while a byte that it asks its node for is at or past the file's end, or its stretch is cut at or before one of them, as an append may do once they've been dropped. The plan's other requests can still be fetched.
- A request that's stale, for any reason, fails as stale whatever state its node is in.
- A plan is judged by the file as it is now, so a stale one can be good again with new replies. That happens if a shortened file grows back with the same places and holes, even if it had other cuts, or one of those holes had nodes, in between.
- `assemble` also fails with `:stale_request` if, since one of the replies was fetched, any part of the file has been restriped, or has had bytes stored by a write that isn't an append. A later append doesn't make that reply good again. It still takes a reply from a node that has gone down since, whose bytes are still the file's.
- An append is a write that starts at or past the file's size at that moment, whether or not it leaves a hole, places a new stretch or cuts one. No number of appends makes a plan or a reply stale, unless one gives nodes to a hole of that plan, as it can if the file was shortened to end in one.
- Shortening makes a reply stale only if it drops one of that reply's bytes, and growing the file back doesn't make it good again. A plan that asks for nothing at or past the new end stays good, and so do its replies.
- Reads have no size limit, and a cluster is a plain value that can be copied.
- An empty write doesn't make a file longer, and nor does shortening it to a larger size. Files can grow to the largest Int.
