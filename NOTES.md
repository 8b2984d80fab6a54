# Notes

## Rules that must always hold
1. Each byte of a file has exactly one place, on one node, and shares it with no other byte, however the file is cut.
2. A new stretch goes to the eligible nodes with the most room.
3. Data on an unavailable node gives an error, and is never mistaken for a hole of zeros.
4. I read back what I last wrote, and zeros where I wrote nothing or shortened it away, however the file has been cut or restriped.
5. A read asks each node at most once, for exactly the bytes that it needs.
6. A write or a restripe that's refused changes nothing and leaves no cut, and no node holds more than its capacity.
7. A file that's been restriped away from a node no longer needs that node.
8. A restripe that succeeds changes no file's bytes or holes, and leaves the total that the nodes store as it was.
9. Whatever `assemble` gives is what the file holds at that moment. The replies have to come from this cluster's own past, so after going back to an earlier copy, I must plan and fetch again.
10. An append or a restripe is refused for room only if its eligible nodes together have less room than the bytes that it has to store. For a restripe, the moving bytes count as room.
11. A byte inside a file moves only by a restripe.
12. One append or restripe makes fewer cuts than there are nodes.
13. Shortening changes no byte, hole or place before the new end, and no other file.
14. Shortening gives each node back exactly the room of the dropped bytes that it stored.
15. Each byte of a reply is what the file held there when it was fetched.
16. A fetch fails as unavailable only if the file still needs that node for those bytes.
17. A file never has a cut at or past its end.

## Other rules

### Choosing nodes
- Nodes with the same room are chosen by lowest id, and the roomiest gets the stretch's first stripe. There's no least room, so a node with one byte free can join a wide stretch.
- A write that reaches several new stretches places them in file order, after setting aside the room that the rest of the write needs.

### Cuts
- An append cuts a stretch that has nodes at the first appended byte whose node is down or has no room left, even in the middle of a stripe. A draining node takes its bytes until it's full.
- A new stretch that fits at no width takes the roomiest eligible nodes, as many as its width allows, and is cut at the first byte to be stored whose node has no room left.
- A hole never causes a cut, and one that comes before a cut stays with the first part.
- The rest of a cut stretch has the width and stripe size that the layout asked for, counts its stripes from the cut, and may be cut again. If no node is eligible for it, the call fails with `:no_room`, even if that's because they're all down.
- A file's `layout` includes its cuts. The layout that it was created with, and the other files that share that, don't change. A cut renumbers the later stretches, and making or dropping one may give a new place to an offset past the file's end.

### Sizes and shortening
- An empty write doesn't make a file longer, and shortening it to its own size or more changes nothing.
- When shortening drops a cut, the part before it runs on, with the nodes that it has, to the next stretch that the file was created with. Those stretches always stay, but each one that starts at or past the new end loses its nodes.
- Any other stretch keeps all of its nodes, even if it's left with no bytes. A restripe places such an empty stretch like any other, or leaves it with no nodes if no eligible node has room left.
- A stretch with no nodes reads as zeros, and is placed afresh when it's next written.

### Restriping
- Before a restripe chooses any nodes, the bytes of all of its moving stretches count as room again, each on the node that holds it. So a node that's full only of those is eligible, unless it's down, draining or to be avoided. Stretches that stay, and other files, keep their room.
- It then places its stretches in file order, each as if it were new, so one may come out wider, narrower or on the same nodes, which still counts as restriped. It tries no other order or choice of nodes to avoid a cut.
- `files_on` and `relieve` take files with the same bytes on the node in order of name. If `relieve` misses its limit, it fails as the first file that couldn't move did.

### Stale reads
- A plan has the size that its file had when it was made, and is judged by the file as it is now. So a stale plan or request is good again if a shortened file grows back with the same places and holes, whatever happened in between.
- A **plan** is stale unless the file still has each of its bytes, in the same place or still with no place.
- A **request** is stale, whatever state its node is in, if one of its bytes has left its place or is past the file's end, or any part of its plan's holes has nodes. A byte leaves its place when its stretch is restriped, is removed, loses its nodes or is cut at or before it. The plan's other requests are judged by themselves.
- A **reply** is stale for good once one of its bytes is dropped, or any part of its file is restriped or has bytes stored by a write that isn't an append. Its node going down doesn't make it stale.
- So shortening spoils only a read that reaches past the new end. An append spoils none, unless it gives nodes to one of the plan's holes, as it can if the file was shortened to end in one. A hole also gets nodes when a cut is dropped and the part before it runs on.
