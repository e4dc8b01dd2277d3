# Notes

SPEC.md, README.md and PROTOCOL.md give most of the rules. No question about them is open.

## Rules that must always hold
1. An envelope's pages all go to one printer, in order, with nobody else's pages among them. No page whose checksum is wrong ever reaches a printer.
2. A statement only goes to a printer that has its stock and can fill an envelope that thick. While its tray is open, that printer also has to be able to fill the thickness that the tray declared.
3. A statement that's confirmed as sealed is never sent again.
4. A statement whose fate is unknown is held, and isn't sent again unless a person says so.
5. A tray is at one printer at a time, whatever is stopped or resumed.
6. Every sheet that may have been printed for a statement that's sent again or withdrawn goes on the scrap list. The sheets of a sealed envelope are never on it.
7. No accepted statement is lost: it stays on the books through any crash, and is on its tray's manifest exactly once.
8. A statement's pages are only sent to a printer, as a job. They never reach an operator or the log.
9. The relay never agrees that a job is destroyed while its envelope may be the one that's mailed, and a `DESTROYED` with a count never takes more sheets off the scrap list than it counted. Once the relay has agreed, that job is never held, disputed or counted as mailed, even after a restart.
10. From when a stop is saved until it ends, no new job is made of that statement or tray, or for that printer. Stopping and resuming never change a statement's fate, and a stopped statement never holds up the printing of the rest of its tray.
11. Stops and the limit of 256 aside, a free, ended tray never waits while a printer that can take it is asking for work and has no tray to stay with.
12. Once a producer has signed in, no earlier producer's connection changes anything.
13. A producer is never kept waiting for a statement that's already accepted.
14. A clean shutdown erases the pages of every sealed or withdrawn statement, and loses no other page and no record.

## Other rules

### The producer
- A page is one sheet, and its data holds both sides. An envelope's thickness is its number of sheets.
- The producer has to know a tray's one stock and its thickest envelope before it sends the tray, so that a single printer can start while the rest is still arriving.
- A page's checksum is compared before the newline after it is read, so a checked page of the wrong size gets `ERR checksum`, and not `ERR syntax`. A page that lacks a required checksum is refused before its content is read.
- A producer can sign in while the disk is full, but gets `ERR down` while a failed write may yet turn out to be saved.
- Waiting, printing and held statements all count toward the buffer, by their pages' content alone, so empty pages never fill it.
- A full buffer doesn't let a statement in for its tray's printer if that has moved on and has other work.

### Trays
- A printer stays with its tray until that's ended and it has been dealt all that it can fill, even if the producer pauses or the printer stops asking. To give a tray up, it hangs up.
- A jam can split a tray. What's sealed stays where it is, and the rest moves on together, to any printer that can take it. That includes the one that jammed, once it has dialed in again.
- A tray that no connected printer can do waits, and doesn't hold up later trays until the buffer is full.
- A reprint goes to the printer that still has its tray, if that can fill it, once it has been dealt all of the tray that it's on. Otherwise it goes to any that can take the tray when that's free. So does a statement or a tray that's resumed.
- A printer that has moved on from a stopped open tray goes back to it if it's resumed while it's still that printer's. It first takes what's ready in its other trays, if the open one has nothing.

### Held statements and scrap
- Reporting on a job holds any earlier one that the printer hasn't reported on. A restart of the relay holds every job that hadn't been reported on.
- A held statement needs no person if its printer comes back and confirms it. A disputed one does.
- A held statement holds up its tray's manifest, but not the rest of the tray, unless its printer reaches the limit of 256.
- A printer with 256 statements printing or held gets no more until some are settled. It keeps its tray, so the rest of that waits for a person or a hang-up, even while another printer is idle.
- An envelope that was named for destruction can still be mailed, if its printer then reports it and a person finds it whole, until `DESTROYED` has got `OK` for it.
- A job that was destroyed under a build that kept no record of it can still be disputed. Sending `DESTROYED` again makes it final.

### Stops
- A `RESUME` that finds no stop doesn't set a statement's count of jams to zero.
- A stop on a printer whose token has since been removed is still listed, and can be lifted.
