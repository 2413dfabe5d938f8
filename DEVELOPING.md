# Working on refill

README.md says what the table does, and NOTES.md has the rules that it must keep.

## How it works
Each write and each fill gets the next stamp, and a read takes the newest of four: the cell's, its
row's, its column's and the whole table's. An erase takes no stamp, and just blanks the write.
Each change also takes a turn of upkeep, which renews a few old stamps before they run out, and
keeps listings short.

Changes that an undo may take back are pending. They're in a ring, where reads look first, and they
only settle and get their stamps once no mark can reach them. So an undo just drops them.

| Files | What they're for |
|-|-|
| refill.stet, claim_terms.stet | The calls, and the terms for users' claims |
| timeline.stet, settling.stet | Laying the pending changes over the settled ones, and deciding which are pending |
| marks.stet, pending.stet | The open marks, and the ring |
| journal.stet, listing.stet | Reading, changing and listing what has settled |
| upkeep.stet, schedules.stet | What a turn of upkeep does, and what starts each kind of work |
| renewal.stet, sweep.stet, gaps.stet | That work: passes, sweeps and rounds |
| entries.stet, shape.stet | Storing and finding entries, and numbering the slots |
| The `_spec` files, history.stet, proved.stet | Private terms for claims, and laws about whole histories |

## Checking a change
.ci/run has the gate. Each script in test/ and slow/ says at its top what it checks, and those that
count work share test/counting.sh. The gate doesn't run slow/, so run these from the top folder:
- slow/must_not_panic.sh, after you change a claim. journal_spec.stet says what to avoid.
- slow/wrap.sh, after you change how stamps are renewed.
- slow/expired_mark.sh, after you change how changes settle.

A whole `stet prove --thorough` keeps proofs/found/ up to date. Commit what it adds and removes.

## Speed
package.counts tells the compiler which paths are common. After you change the table's code, make
it again with `stet build bench/load.stet --profile --for-package -o tmp/load -- tmp/load`.

Be wary of making a call `pub inline`. Importers are then warned of the guards in what it inlines.

To run a benchmark, use `stet build bench/load.stet -o tmp/load && tmp/load`. That one uses a table
of 4,000 by 4,000 `u32`s in three ways, and peaks at 9 MB. These are its best times on a shared
machine, where a typical run took half as long again.

| Use | Time |
|-|-:|
| 20,000 searches that each refill the table, and write and list 2,000 cells | 0.62 s |
| 50,000 ticks that each write 50 cells, refill a row and list 1,000 cells | 0.17 s |
| 50 million reads, writes and fills at random places | 0.81 s |

bench/main.stet gives README.md's comparison with a plain list. bench/unusual.stet times other uses,
such as marks and erases, so that tuning for those three doesn't slow them down.
