# Reviews

## 2027-01-08, at 6a2f667

### Bug: a producer that redials during `WAIT` can be left waiting for a statement that's already accepted, and the run stops

**Input.** Start with `--buffer-bytes 20`. South and east are both `a4 6`. Every statement has one page.

1. The producer sends and ends tray r (`a4 1`, 9,000 statements with empty pages), and tray s (`a4 1`, with ann, of 10 bytes). It opens t (`a4 9`), sends bob and cy (10 bytes each), and gets `WAIT cy`.
2. South has sealed all of r but job 9000, which it's printing. East is printing ann, as job 9001.
3. The producer's connection closes, or goes silent. It dials again at once, sends `TRAY t a4 9`, cy and `END 2`, and gets `WAIT cy`.
4. South sends `SEALED 9000` and `NEXT`. From 0.3 to 1 ms later, east sends `SEALED 9001`.

**The right answer.** Sealing ann makes room for cy, and PROTOCOL.md says that a resent statement with the same pages is a duplicate. So the producer gets `OK STATEMENT cy` or `OK DUPLICATE cy`, and then `OK END t`. South gets `JOB 9002 t 1 bob 1`.

**What it did.** The producer got both manifests, and then only `WAIT cy` every 15 seconds, for the two minutes that I watched. Yet `STATEMENT cy` gave `t 2 cy 1 waiting - -`, so cy had been accepted. The `END` was never taken, t stayed open, and south got nothing. Dialing in once more got `OK DUPLICATE cy` at once, and the run went on. Nothing was lost or printed twice.

It's a race, and happened in 48 of 120 tries, against none of 60 without the redial. It was rare with a longer gap in step 4, and I didn't see it with 2,000 statements in r.

### Gaps for the owner to decide

I saw each of these, and don't count them as bugs. The worst is first.

1. **A journal that's cut short after a crash has sealed statements sent again.** I sealed 35 of 40, killed the relay, and cut the last quarter of the records off `state.1`. It started, even with `DATA_THERE=1`, with 13 sealed, and sent the 14th again as `JOB 14`, a number that was already on paper. The log only said that 170 bytes were removed. After a clean shutdown, the same cut is refused. README.md takes the store's word, and doesn't tell staff what to check after a damaged disk or a restore.
2. **A `JAM` that names a job from an earlier connection names nothing to destroy.** North seals job 1, redials, takes job 2, and sends `JAM 1 0`. It gets `OK JAM 0`, and job 2's statement goes back to waiting. If that number was stale, job 2's sheets are on no list.
3. **A void job can come back.** Job 1 jams, its reprint goes out as job 2, and `SEALED 1` gets `OK VOID`. Job 2 jams too, and a repeated `SEALED 1` now gets `OK HELD 1`, and takes job 1 off the scrap list. NOTES.md allows that until `DESTROYED`, but PROTOCOL.md reads as if a job stays void once "a reprint has already gone out".
4. **An open tray that declared too much can stop the run.** If it overfills the buffer and only thinner printers are connected, its `END` is stuck behind `WAIT`, though they could fill all of it. A stopped open tray does the same, as PROTOCOL.md warns.
5. **A reprint can wait beside two idle printers.** If its tray's printer has moved on to an open tray, it waits for as long as the producer pauses. `STOP TRAY` and `RESUME TRAY` free it.
6. **A thick statement that's resumed waits for the thin printer to finish its tray,** beside an idle thick printer, and is printed out of order. This is NOTES.md's open question.
7. **Stopped statements overrun the buffer.** A buffer of 10 bytes took 5 MB of them.
8. **Without checksums, a wrong size puts bob's page inside ann's.** The owner has settled this, but `--require-checksums` is still off by default.

### What else I tried, and found right

- 60 random runs of 700 steps over real sockets, with four printers, two stocks, thicknesses on both sides of 32 and 64, stops, jams, late reports, redials and kills. No sealed statement was resent, no job went to a printer that couldn't do it, and no `NEXT` waited beside a tray that it could take.
- Another role's token, another printer's job, odd names, pages that look like commands, an empty tray, a line cut off by a hang-up, the limits on lines, numbers and statements, a 70-second `WAIT`, and a silent printer.
- The previous build's data, with open, stopped and printing trays, opened through a link. Two relays on one folder, a folder replaced while in use, and a small store's files cut short or removed (but see gap 1). In simulation, pages were erased even with a restart every 1, 6 or 12 hours.
- Speed. A tray of 10,000 was dealt in 9 s, as on the previous build, and 10,000 one-statement trays in 11 s, against 9 s. The worst that I found was a tray of 10,000 with 300 thicknesses: 21 s with 16 too-thick statements back at its head, against 7 s with 15.

## 2027-01-08, a second review, at 2d65961

The code hasn't changed since the review above, so its bug and gaps are still open.

### Bug: a slow printer that sends `PING` can lose its jam's reply, with the sheets to destroy

**Input.** Tray t (`a4 3`) has ann, bob and cy, each with three pages of 100,000 bytes, and is ended. North is `a4 9`. It reads steadily at 20 KB a second (12 sheets a minute), and sends `PING` every 10 seconds for as long as it's connected.

1. North sends `NEXT` three times.
2. When it has read job 1, it sends `SEALED 1`.
3. When it has read job 2, it sends `JAM 2 1`, and keeps reading.

**The right answer.** Job 3, and then `OK SEALED 1`, `OK JAM 1` and `DESTROY 2 north bob 1-1`, before the relay hangs up. SPEC.md says that the relay names the sheets to destroy after a jam. North has done its four duties, and PROTOCOL.md doesn't tell it to stop sending `PING` after `JAM`.

**What it did.** The connection was reset partway through job 3, and north got none of those three lines. That happened in 10 of 10 tries, against none of 10 without `PING`. North dialed again, and a repeated `JAM 2 1` got `OK JAM 0`, so it was told of nothing to destroy, though bob went to south as job 4.

The harm is small. The records were right, `SCRAP` listed bob's sheet, and a repeated `SEALED 1` got `OK SEALED 1`. It depends on when a `PING` falls, and I didn't see it at 50 KB a second or more.

### Gaps for the owner to decide

I saw each of these, and don't count them as bugs. The worst is first.

1. **One damaged byte in a stored page stops the run, and its tray can't finish.** I sent 300 statements of 300 KB and a second tray, shut down, and changed a byte of the third statement's page in `store/*.table`. The relay started, but each `NEXT` that reached that statement ended in a `damaged_row` panic and a reset, with no `ERR down`. The second tray waited too. `STOP STATEMENT` let the rest print, though the log names only the file. `WITHDRAW` panics in the same way, even after a restart, and resending the good pages gets `OK DUPLICATE` and mends nothing, so there's no manifest. The log says to copy the file from a backup, but README.md doesn't tell staff to keep one. No damaged page was printed.
2. **Sealed statements stay readable on disk if the relay is shut down after a run.** After 100 were sealed, their manifest was acknowledged and the relay shut down cleanly, all 100 pages were in `state.1` as plain text. NOTES.md promises erasure "within a day", and doesn't say that the relay has to be running.
3. **A statement that the producer abandoned during `WAIT` can be printed in place of its correction.** The producer got `WAIT bob` and hung up, and `STATEMENT bob` gave `ERR missing`. It dialed again, and sent bob with other pages. Once there was room, the old pages were printed and the new ones got `ERR conflict`, in 11 of 20 tries. A closed connection's statement was still taken 28 seconds after the hang-up, but not 35. PROTOCOL.md says that an unanswered line may have taken effect, but not that it may do so later.
4. **Staff can't take a tray from a printer that's stuck but still sends `PING`.** North had one job of a tray of 1,000, and never reported on it. After `STOP PRINTER north`, the other 999 waited beside an idle south, and `FOUND`, `REPRINT` and `WITHDRAW` got `ERR not_held`. The tray only moved when north hung up.
5. **A brief `STOP TRAY` can hold that tray up for the whole of another.** North took one job of t, moved on to u while t was stopped, and sealed that job just after `RESUME TRAY t`. With none of t printing, its 999 statements still waited for north, which had 1,000 in u, beside an idle south.
6. **A printer goes back to its own trays by name, and not by age.** With a statement resumed in both t9 and the younger t10, north got t10's first. With t09 and t10, it got t09's. TICKET.md says that a printer gets the oldest tray that it can take, but may mean only free ones.
7. **Two mistakes in the tokens don't stop the relay from starting.** A token with a space in it can never sign in (`ERR syntax`). If two printers are given one name, the second to sign in disconnects the first, whose jobs are held.

### What else I tried, and found right

- Large runs: 6 GB of 300 KB statements, a 3 GB backlog, 150 printers at once, and 419,000 small statements, which didn't slow down and took under 100 MB. With `STET_MEMORY=1G`, twelve printers took 16 MiB statements, of one sheet and of 1,000.
- A run of 6,000 statements of up to 800 KB, with 22 kills, 14 shutdowns and 61 jams. The manifests listed just the envelopes that were made, each once. A jam that couldn't be saved got `ERR down`, and its jobs were held once writes worked again.
- Printers that take up to 112 seconds to read a job, silent callers on a busy relay, and half a line left unread through a 75-second `WAIT`.
- The limit of 256, released by `SEALED`, `FOUND`, `REPRINT` and `WITHDRAW`. More than 1,000 lines of `TRAYS`, `HELD` and `SCRAP`. Pages sent a byte at a time, pages and tokens that look like HTTP, odd checksum words, and 1,200 silent strangers.
- Data from three older builds (75352ae, 9eb750a and 38fdfb9), which refuse to start on it afterward, and a handover by `STET_TAKE_OVER` with jobs printing.
