# Reviews

## 2027-01-08, at 6a2f667

### Bug: a producer that redials during `WAIT` can be left waiting for a statement that's already accepted, and the run stops

**Input.** Start with `--buffer-bytes 20`. South and east are both `a4 6`. Every statement has one page.

1. The producer sends and ends tray r (`a4 1`, 9,000 statements with empty pages), and tray s (`a4 1`, with ann, of 10 bytes). It opens t (`a4 9`), sends bob and cy (10 bytes each), and gets `WAIT cy`.
2. South has sealed all of r but job 9000, which it's printing. East is printing ann, as job 9001.
3. The producer's connection closes, or goes silent. It dials again at once, sends `TRAY t a4 9`, cy and `END 2`, and gets `WAIT cy`.
4. South sends `SEALED 9000` and `NEXT`. From 0.3 to 1 ms later, east sends `SEALED 9001`.

**The right answer.** Sealing ann makes room for cy, and PROTOCOL.md says that a resent statement with the same pages is a duplicate. So the producer gets `OK STATEMENT cy` or `OK DUPLICATE cy`, and then `OK END t`. South gets `JOB 9002 t 1 bob 1`.

**What it did.** The producer got both manifests, and then only `WAIT cy` every 15 seconds, for the two minutes that I watched. Yet `STATEMENT cy` gave `t 2 cy 1 waiting - -`, so cy had been accepted. The `END` was never taken, t stayed open, and south got nothing. Dialing in once more got `OK DUPLICATE cy` at once, and the run went on. Nothing was lost or printed twice.

It's a race, and happened in 48 of 120 tries, against none of 60 without the redial. It was rare with a longer gap in step 4, and I didn't see it with 2,000 statements in r.

### Gaps for the owner to decide

I saw each of these, and don't count them as bugs. The worst is first.

1. **A journal that's cut short after a crash has sealed statements sent again.** I sealed 35 of 40, killed the relay, and cut the last quarter of the records off `state.1`. It started, even with `DATA_THERE=1`, with 13 sealed, and sent the 14th again as `JOB 14`, a number that was already on paper. The log only said that 170 bytes were removed. After a clean shutdown, the same cut is refused. README.md takes the store's word, and doesn't tell staff what to check after a damaged disk or a restore.
2. **A `JAM` that names a job from an earlier connection names nothing to destroy.** North seals job 1, redials, takes job 2, and sends `JAM 1 0`. It gets `OK JAM 0`, and job 2's statement goes back to waiting. If that number was stale, job 2's sheets are on no list.
3. **A void job can come back.** Job 1 jams, its reprint goes out as job 2, and `SEALED 1` gets `OK VOID`. Job 2 jams too, and a repeated `SEALED 1` now gets `OK HELD 1`, and takes job 1 off the scrap list. NOTES.md allows that until `DESTROYED`, but PROTOCOL.md reads as if a job stays void once "a reprint has already gone out".
4. **An open tray that declared too much can stop the run.** If it overfills the buffer and only thinner printers are connected, its `END` is stuck behind `WAIT`, though they could fill all of it. A stopped open tray does the same, as PROTOCOL.md warns.
5. **A reprint can wait beside two idle printers.** If its tray's printer has moved on to an open tray, it waits for as long as the producer pauses. `STOP TRAY` and `RESUME TRAY` free it.
6. **A thick statement that's resumed waits for the thin printer to finish its tray,** beside an idle thick printer, and is printed out of order. This is NOTES.md's open question.
7. **Stopped statements overrun the buffer.** A buffer of 10 bytes took 5 MB of them.
8. **Without checksums, a wrong size puts bob's page inside ann's.** The owner has settled this, but `--require-checksums` is still off by default.

### What else I tried, and found right

- 60 random runs of 700 steps over real sockets, with four printers, two stocks, thicknesses on both sides of 32 and 64, stops, jams, late reports, redials and kills. No sealed statement was resent, no job went to a printer that couldn't do it, and no `NEXT` waited beside a tray that it could take.
- Another role's token, another printer's job, odd names, pages that look like commands, an empty tray, a line cut off by a hang-up, the limits on lines, numbers and statements, a 70-second `WAIT`, and a silent printer.
- The previous build's data, with open, stopped and printing trays, opened through a link. Two relays on one folder, a folder replaced while in use, and a small store's files cut short or removed (but see gap 1). In simulation, pages were erased even with a restart every 1, 6 or 12 hours.
- Speed. A tray of 10,000 was dealt in 9 s, as on the previous build, and 10,000 one-statement trays in 11 s, against 9 s. The worst that I found was a tray of 10,000 with 300 thicknesses: 21 s with 16 too-thick statements back at its head, against 7 s with 15.
