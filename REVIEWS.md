# Reviews

## 2027-01-08, at 6005133
I found one bug, which is about time. I found no lost data, and no wrong bytes outside the gaps below.

### What I tried
- 30 million random writes, appends, shortenings, restripes, `relieve` calls and changes of a node's state, against a map of the bytes written. They used tiny and tied disks, an empty name, and offsets, widths and stripes up to the largest Int. The bytes, the room, the refusals of appends and the number of cuts were all right. Plans with replies of mixed ages never gave wrong bytes, and no append or shortening spoiled one that it should have left good.
- 200,000 rounds of appending 100 bytes and trimming 10, which took 33 ms.
- Restripes that barely fit. A million scattered pieces took 0.5 s onto 3 nodes, and 2 s onto 16. Just 100 pieces took 7 s onto 1,000 nodes, which is far more than a hobbyist has.
- Freeing room a little at a time on full disks, and the gaps that README.md and NOTES.md name.

### Bug: appending takes minutes when room is freed a little at a time
A user whose disks are full deletes the oldest small file to make room for each append to a log.

```stet
var cluster = Cluster([gib, gib, gib])
layout = Layout.standard()
bytes = List.filled(16 * kib, u8(7))
count = 3 * gib / bytes.size  // 196,608 files fill the disks.
for i in 0..count {
  cluster.create("{i}", layout)
  cluster.write("{i}", 0, bytes)
}

cluster.create("log", layout)
for i in 0..count {
  cluster.remove("{i}")
  cluster.write("log", cluster.size("log"), bytes)
}
```

**The right answer:** the second loop should take seconds, since each append stores 16 KiB and makes at most one cut. With 16 MiB more on each node, the same calls take 0.9 s.

**What it did:** that loop took 342 s, and the appends kept getting slower: its quarters took 26, 64, 106 and 146 s. The log read back rightly. Shortening it to nothing, 16 KiB at a time, then took 61 s, against 1.1 s with the spare room.

Room that `shorten` frees does the same. Fill those nodes with one file of width 3 and stripe size 64 KiB. Then, 49,152 times, shorten it by 64 KiB and append 64 KiB to a second file of that layout. That took 38 s, against 3.4 s with 1 MiB more on each node.

### For the owner to decide
These follow README.md and NOTES.md, but could hurt a user. I saw each one. Files have width 3 and stripe size 2, on nodes of 10, 10 and 10, unless the case says otherwise.

1. **Cuts can pile up into a table with an entry for each block,** which SPEC.md doesn't want. The log above ends with 196,608 stretches, one for each append, and still has them all when it's shortened to 0. The tickets limit only one call's cuts, and say that parts are never joined.
2. **Going back to a copy of a cluster lets `assemble` give wrong bytes with no error.** Write "abcdef", copy the cluster, overwrite with "XXXXXX", then plan and fetch. On the copy, those replies assemble as "XXXXXX", while `read` gives "abcdef". Rule 9 of NOTES.md makes no such exception.
3. **A file can need a node that stores none of it.** Write "ab" at 0 and "ef" at 4. `relieve(1, 0)` succeeds and moves nothing. Once node 1 is down, reading the 6 bytes fails as unavailable. The same file results if node 1 goes down before the second write, which succeeds, and it can't be restriped away from that node either.
4. **Rewriting a file's last byte while adding to it can fail with plenty of room left.** On nodes of 10, 10 and 2, write "abcdefghij". Writing "Jk" at 9 fails with `:node_full(2)`, while "J" at 9 and then "k" at 10 succeed.
5. **Reading all of a huge sparse file ends the program.** With one byte at 2 to the power of 40, `read(name, 0, Int.max_value())` runs out of memory, and gives no `Problem`.
6. **`fetch` gives zeros for dropped bytes.** With width 1, plan a read of "abcdef", shorten to 2, and fetch. The reply's public `bytes` are "ab" and four zeros. Only `assemble` refuses them.

## 2027-01-08, a second look, at 70e4cb9
I found one more bug, which is also about time. I found no lost data, no wrong bytes and no panic. The code hasn't changed since the review above, so its findings stand.

### What I tried
- Adding the package to another project with `stet add`, and running README.md's three examples there. I also ran the demo and the benchmark.
- A million random calls on disks and files of a few MiB, with stripes from 512 bytes to 1 MiB, against flat arrays. The bytes, the total stored and the refusals of restripes away from a node were all right, and no plan asked for a byte twice. Replies fetched in parallel assembled in any order, and a set with one missing or repeated was refused.
- Time and memory for a million tiny files, 4 million pieces written backward, a layout of 200,000 stretches, 1 GiB in stripes of 16 bytes, repeated restripes, and 40 long recordings that were each trimmed. All took seconds.
- `relieve` as a routine call, and the gaps in README.md and NOTES.md that the review above doesn't list.

### Bug: keeping a node under a limit with `relieve` takes minutes
A user stores many small files, and calls `relieve` after each so that node 0 never gets crowded.

```stet
var cluster = Cluster([gib, gib, gib])
layout = Layout.standard()
bytes = List.filled(4 * kib, u8(7))
for i in 0..100_000 {
  cluster.create("{i}", layout)
  cluster.write("{i}", 0, bytes)
  _ = cluster.relieve(0, 900 * mib)
}
```

**The right answer:** this should take about a second. Node 0 never holds more than 131 MiB, so `relieve` has nothing to do. Without that line, the loop takes 0.24 s.

**What it did:** it moved nothing, and took 194 s. The quarters took 11, 36, 62 and 85 s.

Calling it only when the node is over its limit doesn't avoid that. With `if cluster.nodes[0].used > 50 * mib { _ = cluster.relieve(0, 50 * mib) }` as the last line, 61,600 calls each moved one file of 4 KiB, and the loop took 147 s. Restriping the new file away from node 0 in place of each call leaves the nodes just as full, and takes 0.35 s.

### For the owner to decide
These break no rule as I read README.md and NOTES.md, but could hurt a user. I saw each one. The numbers go on from the list above.

7. **A file whose end is written first can't be filled in, though there's room.** That's how a download may reserve its size. On nodes of 400, 400 and 50 MiB, with `Layout.standard()`, write the last byte of 300 MiB, and then write from 0, a MiB at a time. It fails at 168 MiB with `:node_full(2)`, while the other nodes have 681 MiB free. It fails there again after `restripe(name)`.
8. **A reader isn't told to plan again once a node has been retired.** Write "abcdef" at width 1, plan a read, restripe away from node 0, and set that node down. `fetch` fails with `:unavailable(0)`, though `read` succeeds. README.md says to plan again only on `:stale_request`, so a reader that follows it gives up on a healthy file.
9. **`relieve` can fail though its limit is within reach.** Put files of 6, 5 and 5 bytes on a node of 16, and add a node of 10. `relieve(0, 6)` moves the 6 and fails with `:no_room`, without saying what it moved. Restriping the two 5s would have met the limit. Nor can it move part of a stretch: with 24 bytes at width 3 and stripe size 2, on nodes of 10, 10 and 10, `relieve(0, 7)` fails, though one byte has to go and the others have room for four.
10. **A file's record of its shortenings slows the appends that are refused.** On one node of 90,000,010 bytes, append 100 bytes and trim 10, a million times. Then 10,000 more appends, which all fail for want of room, took 15 s. For the same file written without trims, they took 2 ms.
11. **Shortening can free a file's room but keep its memory.** It took an unusual pattern. At width 1, write 256 MiB. Until the file is down to 4 KiB, shorten it to 60%, write two bytes after a hole of one, and shorten it by one. Sixteen such files store 55 KiB on a node of 1 GiB, and the process grew to 4.3 GiB. With only the shortenings to 60%, it peaked at 0.6 GiB.
