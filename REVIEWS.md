# Reviews

## 2027-01-08, at 6005133
I found one bug, which is about time. I found no lost data, and no wrong bytes outside the gaps below.

### What I tried
- 30 million random writes, appends, shortenings, restripes, `relieve` calls and changes of a node's state, against a map of the bytes written. They used tiny and tied disks, an empty name, and offsets, widths and stripes up to the largest Int. The bytes, the room, the refusals of appends and the number of cuts were all right. Plans with replies of mixed ages never gave wrong bytes, and no append or shortening spoiled one that it should have left good.
- 200,000 rounds of appending 100 bytes and trimming 10, which took 33 ms.
- Restripes that barely fit. A million scattered pieces took 0.5 s onto 3 nodes, and 2 s onto 16. Just 100 pieces took 7 s onto 1,000 nodes, which is far more than a hobbyist has.
- Freeing room a little at a time on full disks, and the gaps that README.md and NOTES.md name.

### Bug: appending takes minutes when room is freed a little at a time
A user whose disks are full deletes the oldest small file to make room for each append to a log.

```stet
var cluster = Cluster([gib, gib, gib])
layout = Layout.standard()
bytes = List.filled(16 * kib, u8(7))
count = 3 * gib / bytes.size  // 196,608 files fill the disks.
for i in 0..count {
  cluster.create("{i}", layout)
  cluster.write("{i}", 0, bytes)
}

cluster.create("log", layout)
for i in 0..count {
  cluster.remove("{i}")
  cluster.write("log", cluster.size("log"), bytes)
}
```

**The right answer:** the second loop should take seconds, since each append stores 16 KiB and makes at most one cut. With 16 MiB more on each node, the same calls take 0.9 s.

**What it did:** that loop took 342 s, and the appends kept getting slower: its quarters took 26, 64, 106 and 146 s. The log read back rightly. Shortening it to nothing, 16 KiB at a time, then took 61 s, against 1.1 s with the spare room.

Room that `shorten` frees does the same. Fill those nodes with one file of width 3 and stripe size 64 KiB. Then, 49,152 times, shorten it by 64 KiB and append 64 KiB to a second file of that layout. That took 38 s, against 3.4 s with 1 MiB more on each node.

### For the owner to decide
These follow README.md and NOTES.md, but could hurt a user. I saw each one. Files have width 3 and stripe size 2, on nodes of 10, 10 and 10, unless the case says otherwise.

1. **Cuts can pile up into a table with an entry for each block,** which SPEC.md doesn't want. The log above ends with 196,608 stretches, one for each append, and still has them all when it's shortened to 0. The tickets limit only one call's cuts, and say that parts are never joined.
2. **Going back to a copy of a cluster lets `assemble` give wrong bytes with no error.** Write "abcdef", copy the cluster, overwrite with "XXXXXX", then plan and fetch. On the copy, those replies assemble as "XXXXXX", while `read` gives "abcdef". Rule 9 of NOTES.md makes no such exception.
3. **A file can need a node that stores none of it.** Write "ab" at 0 and "ef" at 4. `relieve(1, 0)` succeeds and moves nothing. Once node 1 is down, reading the 6 bytes fails as unavailable. The same file results if node 1 goes down before the second write, which succeeds, and it can't be restriped away from that node either.
4. **Rewriting a file's last byte while adding to it can fail with plenty of room left.** On nodes of 10, 10 and 2, write "abcdefghij". Writing "Jk" at 9 fails with `:node_full(2)`, while "J" at 9 and then "k" at 10 succeed.
5. **Reading all of a huge sparse file ends the program.** With one byte at 2 to the power of 40, `read(name, 0, Int.max_value())` runs out of memory, and gives no `Problem`.
6. **`fetch` gives zeros for dropped bytes.** With width 1, plan a read of "abcdef", shorten to 2, and fetch. The reply's public `bytes` are "ab" and four zeros. Only `assemble` refuses them.
