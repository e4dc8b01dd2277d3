# Notes

## Open questions
- **Should a `JAM` take effect while the relay is still sending a job that the network has no room for?** Assumed not: it's read once the printer has made room, and the tray waits until then. The network holds about 250 KB of unread jobs, plus the printer's own receive buffer. The other choice is to run a printer's lines while a job is being sent.
- **Should a shutdown that couldn't erase exit with an error?** Assumed not, since only a line in the log was asked for. So an exit code of 0 doesn't show that the pages are gone.

## Decisions
SPEC.md is a brief, and the owner has settled these.

- **Does the producer know a tray's thickest envelope before it sends the tray?** Assumed so. It declares that and the tray's one stock first, so that a single printer can start on the tray while the rest is still arriving.
- **Is a page a sheet?** Assumed so. A page's data holds both sides, and an envelope's thickness is its number of sheets.
- **May a tray be split after a jam?** It has to be, since what's sealed can't be printed again. The rest moves on together, and the manifest says which printer has each envelope.
- **Does "elsewhere" rule out the printer that jammed?** Only until it's cleared and dials in again. Otherwise a run with one capable printer could never end.
- **Does a held statement need a person if its printer comes back and confirms it?** No, as its fate is then known. Only a person can have it printed again.
- **Is the network trusted?** Assumed so. Every caller needs a token, but nothing is encrypted, on the wire or on disk.
- **Are the producer's page sizes trusted?** Only for a page without a checksum, which `--require-checksums` refuses.
- **May an envelope be mailed after it was named for destruction?** Yes, if its printer then reports it and a person finds it whole, until `DESTROYED` has got `OK` for it.
- **Does `DESTROYED` say how many sheets?** Staff are told to give the count, but the form without one stays.
- **Does a printer with 256 statements held keep its tray?** Yes, so the rest of the tray waits for a person or a hang-up, even while another printer is idle.
- **How large are real statements?** Well under 1 MiB, so the sizing in README.md is enough.
- **What if a statement comes back to a tray whose printer is too thin for it,** by `REPRINT` or `RESUME`? The printer passes over it and finishes the rest. The tray is then freed for a thicker printer, once none of it is printing.

## Rules that must always hold
1. An envelope's pages all go to one printer, in order, with nobody else's pages among them.
2. A statement only goes to a printer that has its stock and can fill an envelope that thick.
3. A statement that's confirmed as sealed is never sent again.
4. A statement whose fate is unknown is held, and isn't sent again unless a person says so.
5. A tray is at one printer at a time.
6. After a jam, every sheet that may have been printed for a statement that's sent again is named for destruction.
7. No accepted statement is lost: it stays on the books through any crash, and is on its tray's manifest exactly once.
8. The sheets of a sealed envelope are never on the scrap list, and those of a withdrawn statement always go on it.
9. A statement's pages are only sent to a printer, as a job. They never reach an operator or the log.
10. The relay never agrees that a job is destroyed while its envelope may be the one that's mailed. Once it has agreed, that job is never held, disputed or counted as mailed, even after a restart.
11. No page whose checksum is wrong ever reaches a printer.
12. A `DESTROYED` with a count never takes more sheets off the scrap list than it counted.
13. From when a stop is saved until it ends, no new job is made of that statement or tray, or for that printer.
14. Stopping and resuming never change a statement's fate, or put a tray at two printers.
15. A stopped statement never holds up the printing of the rest of its tray.
16. Stops and the limit of 256 aside, a free, ended tray never waits while a printer that can take it is asking for work and has no tray to stay with.
17. An open tray never goes to a printer that's thinner than it declared.
18. Once a producer has signed in, no earlier producer's connection changes anything.
19. A producer is never kept waiting for a statement that's already accepted.
20. A clean shutdown erases the pages of every sealed or withdrawn statement, and loses no other page and no record.

## Other rules
PROTOCOL.md has each command's rules and the limits.

- A page's checksum is compared before the newline after it is read, so a checked page of the wrong size gets `ERR checksum`, and not `ERR syntax`. A page that lacks a required checksum is refused before its content is read.
- A producer can sign in while the disk is full, but gets `ERR down` while a failed write may yet turn out to be saved.
- A free printer gets the oldest tray that it can take. An open tray goes by the thickness that it declared, and an ended one by its thickest waiting statement that isn't stopped, even if an earlier build accepted it.
- A printer gets a tray's statements in the producer's order, passing over any that are stopped, or that have come back and are too thick for it.
- A printer stays with its tray until that's ended and it has been dealt all that it can fill, even if the producer pauses or the printer stops asking. To give a tray up, it hangs up. A stop on either of them frees the tray once none of it is printing.
- A tray that no connected printer can do waits, and doesn't hold up later trays until the buffer is full.
- A held statement holds up its tray's manifest, but not the rest of the tray, unless its printer reaches the limit below.
- A reprint goes to the printer that still has its tray, if that can fill it, once it has been dealt all of the tray that it's on. Otherwise it goes to any that can take the tray when that's free. So does a statement or a tray that's resumed.
- A printer that has moved on from a stopped open tray goes back to it if it's resumed while it's still that printer's. It first takes what's ready in its other trays, if the open one has nothing.
- A stop survives redials and restarts, and ends by itself only when its statement is sealed or withdrawn, or its tray finishes.
- The third jam that's counted against a statement stops it. Lifting its stop sets the count to zero, but a `RESUME` that finds no stop doesn't.
- A stop on a printer whose token has since been removed is still listed, and can be lifted.
- Reporting on a job holds any earlier one that the printer hasn't reported on.
- A job that was destroyed under a build that kept no record of it can still be disputed. Sending `DESTROYED` again makes it final.
- A printer with 256 statements printing or held gets no more until some are settled.
- A printer that signs in again ends its old connection. That, or a restart of the relay, holds the jobs that it hadn't reported on.
- Waiting, printing and held statements all count toward the buffer, stopped or not, by their pages' content alone, so empty pages never fill it. A statement that a printer is standing idle for is let in even when it's full.
- No printer stands idle for a statement if its tray is stopped, is at a stopped printer, or is at one that has moved on and has other work. Nor does a stopped printer. Stopped statements don't count as work, so an open tray can take any number of them past the buffer's size.
- A statement's pages are removed once it's sealed or withdrawn, and erased from the relay's files within a day of running, or at a clean shutdown if that's sooner. Its record is kept for good.
