# Reviews
Bugs 1, 2, 3, 6 and 7 have since been fixed, and a spreadsheet's quotation marks are now read. For
bug 8, README.md says what a backup can't mend. The rest are open.

## 2027-01-07, of commit 9d6ec8b
I found six bugs, and none in clusters, chains, refusals or `restore`.

**What I tried,** on the built program. All went well but for the bugs and gaps below.
- 30,000 random steps of every command against a separate model, with awkward names, ties, repeats,
  previews and lost overlays.
- A log that was changed, cut, wiped, shortened or lengthened at each byte, with and without its
  overlays. Each overlay changed, cut or shortened at each byte. A store from before receipts.
- Four users at once with random kills, a failed write, links, files replaced while in use, a store
  inside a store, and the program piped into itself.
- Byte-order marks, line endings, names like options, odd numbers, a 50 MB name, and three million
  claims.

### Bugs, worst first
**1. A write silently erases claims from a log that was replaced while it ran.** This is what
happens if someone puts back a newer copy of the log, or a sync tool does.

    awk 'BEGIN { for (n = 0; n < 1000000; n++) printf "same\ta%d\tb%d\tx\n", n, n }' > big.tsv
    idlinks estate init; cp -a estate newer
    idlinks newer same baptism will -s signature        # added #1
    idlinks estate import big.tsv & sleep 1; mv newer/claims.log estate/; wait
    idlinks estate cluster will

- Right: the import fails, or adds its claims after #1. The log is append-only, an acknowledged
  claim is never lost, and a number always means the same claim (rules 5 and 14 in NOTES.md).
- Seen: `added 1,000,000 claims (#1 to #1000000)`, with no warning. `will` has `no standing claims`,
  #1 is another claim, and `verify` says ok. The move has to come after the import has opened the
  store and before it saves, so adjust the `sleep`.
- Copying with `dd conv=notrunc` loses the claim too. Swapping the whole folder during the import
  also cuts the new folder's log, and lookups and `verify` then fail with exit code 3.

**2. Bytes that are missing from the middle of a lone log can pass for an unfinished write, and all
the later changes are then erased.**

    idlinks estate init
    idlinks estate same baptism passenger -s age
    idlinks estate same passenger will -s signature
    idlinks estate withdraw 1
    idlinks estate different baptism will -s mothers
    mkdir copy                                          # it gets the log, less one byte
    { head -c 113 estate/claims.log; tail -c +115 estate/claims.log; } > copy/claims.log
    idlinks copy cluster baptism
    idlinks copy same x y -s z

- Right: both report damage with exit code 3, and leave the log alone (rules 5 and 6). Their one
  exception is an end that was cut or wiped, and this log's end is all there.
- Seen: both warn of 249 bytes of "an unfinished write", and exit with 0. `cluster` shows the
  withdrawn #1 as standing. `same` prints `added #2` and erases the three later changes. `verify`
  failed before that, and passes after it.
- A byte that's lost or inserted anywhere in a change's header does it. So did a lost 4,096-byte
  block, at 4 of 18 places in a log of 1,000 single claims. With the second block gone, `rebuild`
  exited with 0 and kept 51 of them. With overlays beside the log there's an error, but it offers
  removing them, which leads to this case.

**3. Two folders whose logs are hard links to one file lose acknowledged claims.** With `big.tsv`
from bug 1:

    idlinks estate init; cp -al estate twin
    idlinks estate import big.tsv & sleep 1; idlinks twin same baptism will -s signature; wait

- Right: the changes take turns, or one fails, as a symbolic link to another folder's log does.
  Rule 5 holds "whoever else is working".
- Seen: both succeed, and both are given #1. The claim about `baptism` is gone from the log.
  `estate` passes `verify`, and `twin` says that its log lacks changes. Two loops of plain `same`
  commands, one in each folder, also gave one number twice.

**4. Readers that overlap keep a writer out for as long as they go on.** On a store of a million
claims, run `history` over and over in two shells, and then `same a b -s x` in a third.

- Right: the claim waits for the readers that had begun, which take under a second each. README.md
  says that several people can use a store at once.
- Seen: it waited 38 s, until the loops stopped, and advised ending the run that has the lock.

**5. Checking a backup takes over a minute where a second would do.** Import 100,000 links from
`r1`…`r100000` to one record, and run `withdraw` on each of #1 to #1000. Copy `claims.log` to an
empty folder, as README.md says to, and `verify` that.

- Right: a few seconds at most. `rebuild` does that log in 0.14 s, and `verify` then takes 0.23 s.
- Seen: `verify` took 72 s, and `cluster r1` took 69 s. Running `rebuild` first is no way around it,
  since that clears the unfinished write that `verify` is there to find.

**6. A file with CR line endings that begins with a comment is silently skipped.** Some spreadsheets
on a Mac save tab-separated text that way.

    printf '# revisions\rwithdraw\t2\rsame\tq\tr\tx\r' | idlinks estate revise -

- Right: it's carried out, or refused with exit code 2, as such a file is without the comment.
- Seen: `no cluster changed its records` and exit code 0, with nothing withdrawn or added. `import`
  says `added 0 claims; 0 already standing`.

### For the owner to decide
The first three are gaps that README.md or NOTES.md names. I tried each, and each could hurt a user.
- **A lone log whose end was cut or wiped** gives old clusters with exit code 0 and a warning. The
  next change clears what's left and reuses the lost claims' numbers, so a report can cite the wrong
  claim. One that was cut between changes gets no warning, and passes `verify`. Should writes wait
  for a `rebuild`, and should `verify` show the last number, to compare with the live store's?
- **One bad byte in the log stops every write** if no backup has that part, even when it's in an
  earlier receipt and no claim is harmed. Is a salvage command wanted?
- **Text that looks the same can differ.** `José` with a combining accent can be the same person as
  `x`, while `José` with a plain `é` is a different person from `x`. Discrediting `Hale tree` leaves
  the claims from `Hale tree ` (with a space) standing, with no warning, and an import with that
  space brings back a withdrawn link. Should such text be made uniform, or refused?
- **An import adds new lines from a discredited source,** with no warning. Should it warn?
- **Overlays don't follow the log's permissions.** After `chmod 600 claims.log`, a new claim's names
  and source went into an overlay that anyone could read. Should README.md say to protect the folder?

## 2027-01-07, a second review, of commit 0b3aa18
The code is as it was for the first review, so that one's six bugs are still open. I looked where it
didn't, and found three more. The first two are close to its bug 2, so try them when that's mended.

**What I tried,** on the built program. All went well but for the bugs and gaps below.
- 4,961 runs of ten commands with a system call failed, or the process killed, at each place in
  turn. The stores were whole, torn, short of a receipt, or due for an automatic seal.
- Thirty stores that were handed up through as many as four earlier builds, against twins that only
  this build wrote. Those builds were also run on the newer stores, and erased nothing.
- Every Unicode character in a name and a source, mistyped options, closed or full standard streams,
  spellings of the store's path, and stray files in its folder.
- Forty users who add, rebuild and verify at once, and twenty who run `init`.
- A 2.3 GB import, a refusal with a chain of 200,000 links, a cluster with half a million links,
  300,000 sources for one pair, and a record that's different from 300,000 others.
- README.md's way of mending a log, and two copies of a store that went separate ways.

Not tried: real power cuts, network folders, and users with different permissions.

### Bugs, worst first
Bugs 7 and 8 both start from this store:

    awk 'BEGIN { for (n = 0; n < 5000; n++) printf "same\ta%d\tb%d\tx\n", n, n }' > people.tsv
    idlinks estate init
    idlinks estate same baptism will -s signature       # added #1
    idlinks estate import people.tsv
    cp estate/claims.log backup
    idlinks estate withdraw 1
    idlinks estate different baptism will -s mothers    # added #5002

**7. A block that's missing from inside a change passes for an unfinished write in a lone log, and
that change and all later ones are erased.** Unlike in bug 2, no header is lost or harmed.

    mkdir copy                                          # it gets the log, less its third 4 KB block
    { head -c 8192 estate/claims.log; tail -c +12289 estate/claims.log; } > copy/claims.log
    idlinks copy chain baptism will
    idlinks copy same x y -s z

- Right: both report damage with exit code 3, and leave the log alone (rules 5 and 6 in NOTES.md).
  They do so if just one byte is missing there. The log's end wasn't cut or wiped, and the bytes of
  the two later changes are all there.
- Seen: both warn of 78,909 bytes of "an unfinished write", and exit with 0. `chain` joins the two
  by the withdrawn #1, though they're claimed to be different people. `same` prints `added #2`, and
  erases 5,001 claims and the withdrawal. `verify` failed before that, and passes after it.

**8. The advised mend loses the later changes, which it promises to keep, if a byte was missing.**

    { head -c 8192 estate/claims.log; tail -c +8194 estate/claims.log; } > short
    mkdir lone; cp short lone/claims.log
    idlinks lone chain baptism will                     # damaged at change 2, and it advises dd
    dd if=backup of=lone/claims.log conv=notrunc
    idlinks lone chain baptism will
    idlinks lone same x y -s z

- Right: the withdrawal and #5002 are kept, or the log is still reported as damaged. The message
  says that the mend "keeps the later changes". README.md says that a backup "mends any damage in
  the part that it has", and this backup has that part and passes `verify`.
- Seen: the mend turns an error into a wrong answer. `chain` warns of 167 bytes of "an unfinished
  write", shows the withdrawn #1, and exits with 0. `same` erases both later changes and gives out
  #5002 again, and `verify` then passes.
- It fails in the live store too, with `short` as the log of `estate`. After the `dd`, the error is
  that the log "lacks changes". That offers removing the overlays, which leads to the case above.

**9. A store whose path ends in `/.` can be made, but not used.**

    idlinks estate/. init                               # made an empty store
    idlinks estate/. verify

- Right: `ok`, as for `estate`, `estate/`, `estate/./` or `.`. A script gets such a path from
  `"$PWD/$dir"` when `dir` is `.`.
- Seen: "an invalid path, such as one with a name that's empty, . or .., or contains a slash", and
  exit code 3, so a nightly check would call a good backup bad. `same`, `cluster` and `seal` fail in
  the same way. Nothing is lost.

### For the owner to decide
I tried each of these, and each could hurt a user.
- **`rebuild` silently deletes the last trace of claims that a replaced log lacks.** Copy a store,
  make a different #2 in each, and put the copy's log in the original. Lookups and `verify` say that
  the log "lacks changes". `rebuild` refuses a log that has fewer changes than the overlays, but
  takes this one with exit code 0 and no warning. The overlay with the original #2 is removed, #2
  means another claim, and `verify` passes. Should it refuse here too, or warn?
- **An input file that's cut in its last line is carried out.** `withdraw` 1234, cut after `12`,
  withdrew #12. An import that was cut within `Hale tree` brought back a withdrawn link, with the
  source `Hale tr`. Should a last line with no line ending get a warning?
- **A spreadsheet's quotation marks become part of a name.** Python's `excel-tab` format writes
  `John "Jack" Hale` as `"John ""Jack"" Hale"`, and `import` takes that for another record. So a
  link was accepted that a standing claim forbids. Should quoted fields be read, or refused?
- **A dated name such as `snapshot-20270107` stops the store,** if a user gives it to a file or a
  folder in there. Commands fail with exit code 3, and `rebuild` says that the log, which is whole,
  "lacks changes" and should be restored. Should that message name the file that it goes by?
- **Overlays of a large cluster pile up.** After 63 links were added one by one to a cluster of
  300,000 records, the store had grown from 21 MB to 1 GB, and `verify` from 1 s to 31 s. The next
  link took 12 s, to seal them. Should the automatic seal go by size as well as by count?
