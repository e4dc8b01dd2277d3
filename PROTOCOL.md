# The protocol

Everyone dials the same TCP port, and sends lines of words. The first line signs in, and gets `OK`:

    PRODUCER token
    PRINTER token stock sheets      its paper, and the thickest envelope that it can fill
    OPERATOR token

The token says which printer or person it is. **A token can't have a space,** and **each printer needs its own name.** The relay starts in spite of either mistake. A token with a space then gets `ERR syntax`, and two printers with one name end each other's connections.

`PING` gets `PONG`. A producer or a printer that's silent for 60 seconds is disconnected, and an operator after 30 minutes. When the relay hangs up it says `BYE idle`, `BYE shutdown` or `BYE full`.

A rejected line changes nothing, and gets `ERR` and a word that [src/rejection.stet](src/rejection.stet) explains. That ends a producer's or a printer's connection, and its later lines aren't run. An operator's only ends after a line that's too long, or `ERR down`. After `ERR down` (the store failed) or no reply, a line may or may not have taken effect.

When `JAM` or a rejection ends a signed-in caller's connection, the relay closes its sending side after the last reply, and **lingers for up to 10 minutes,** until the caller hangs up. It waits as long for room to send that reply. So a slow caller can read everything, even if it goes on sending. What it sends then is neither run nor answered. A shutdown cuts that time to about 3 seconds, and it doesn't apply after `BYE` or a line that's too long.

| Limit | |
|-|-|
| A name (tray, statement, stock, printer, person) | 1 to 64 letters, digits, `.`, `-` or `_`, and case matters |
| A line | 1,024 bytes |
| A statement | 1,000 sheets and 16 MiB |
| A tray | 10,000 statements |

A *listing* is a line that ends in a count, followed by that many lines. Two kinds of line recur:

    tray position statement sheets fate job printer [person…]
    DESTROY job printer statement 1-last

The first describes a statement. Its fate is `waiting`, `printing`, `held`, `disputed`, `sealed` or `withdrawn`. The job and the printer are `-` if it has none, and the people are those who made a decision about it. The second names sheets to destroy.

## The producer

**There's one producer at a time.** One that signs in ends any earlier one's connection, which gets `ERR replaced`. Once the new one has its `OK`, nothing more that the old one sent takes effect, including a statement in `WAIT`. What took effect before that stands. A failed sign-in replaces nobody.

| Send | Reply | |
|-|-|-|
| `TRAY name stock sheets` | `OK TRAY name` | Opens a tray, or returns to one. `sheets` is its thickest envelope. Only one tray can be open. |
| `PAGE statement number total size [checksum]`, then `size` bytes and a newline | After the last page, `OK STATEMENT statement` or `OK DUPLICATE statement` | One sheet, as in "2 of 3". A statement's pages come in order, with no others between them. |
| `END count` | `OK END name` | Ends the tray, which has to have `count` statements. |
| `ACK name` | `OK ACK name` | The producer has this tray's manifest. |

**Give every page a checksum,** or a wrong `size` can put the next customer's page inside it. It's the CRC-32 (as in gzip) of the page's content, without the newline after it, as exactly eight hex digits in either case. Any other word gets `ERR bad`. A page that doesn't match gets `ERR checksum` at once, and so does a page without one if the relay was started with `--require-checksums`. Nothing of its statement is kept, and it can be sent again.

The producer needn't wait for replies, but has to keep reading them. These can come between them:

- `WAIT statement`: the buffer is full. The relay keeps that statement, takes no more lines until it fits, and repeats this every 15 seconds. Hanging up doesn't take the statement back, so it may still be accepted until the producer signs in again.
- `MANIFEST name count`, listing a tray's statements, once it's ended and they're all sealed or withdrawn. It's sent on each new connection until it's acknowledged.

**An open tray that declared more than any printer can fill** has nothing dealt until it's ended. If it overfills the buffer, the relay never reaches its `END`, and the run waits, even if a printer could fill every statement in it. Connect a printer that can fill what it declared, or restart the relay with a larger `--buffer-bytes`.

After a lost connection, name the tray again and resend from the first statement that wasn't confirmed, or from any earlier one. **Tray and statement names are remembered for good,** so put the run's date in them. A resent statement is checked too, and is a duplicate if its pages are the same, with or without checksums. The same name with other pages or in another tray gets `ERR conflict`.

## A printer

A printer that signs in again ends its old connection, which gets `ERR replaced`. The jobs that it hadn't reported on are held.

Each sending of a statement is a *job*, with a new number. Mark it on the paper, so that a spoiled copy can be told from its reprint.

| Send | Reply | |
|-|-|-|
| `NEXT` | When there's work, `JOB job tray position statement sheets`, and its pages as the producer sent them, but with no checksums | Asks for one job. Send several to work ahead. |
| `SEALED job` | `OK SEALED job` | The envelope is sealed. |
| `UNSURE job` | `OK HELD job` | It may or may not be. |
| `JAM job sheet` or `JAM` | `OK JAM count`, listing what to destroy | The printer has stopped, and that's the last sheet that it began (0 if it stopped just before that job). Without one, every sheet that it was sent and hasn't reported on is named. A job from an earlier connection can't say how far it got, so that counts as a bare `JAM`, though the job still has to be this printer's and have that sheet. Jobs that are held stay held. |

A printer that's looking for a tray gets the oldest free one that it can take. That has to have its stock, and:

- **An open tray** goes by the thickness that it declared.
- **An ended tray** goes by the thickest of its waiting statements, leaving out any that are stopped. `TRAYS` still shows what it declared, and a producer that returns to it still has to give that.

A `NEXT` that's waiting is answered as soon as there's such a tray. Its statements come in the producer's order. If `REPRINT` or `RESUME` brings back one that's too thick for the tray's printer, that printer passes over it and finishes the rest. The tray is then free for a thicker one, once none of it is printing.

Age only decides among free trays. A printer that's done with one tray, and has work waiting in several others that are still its own, **goes back to them by name,** bytewise, so `t10` comes before `t9`.

A printer has four duties:

1. **Report every envelope that is or may be sealed before `JAM`.** A jam says that none of this connection's other jobs is sealed or ever will be, and they're all sent out again. The relay then hangs up. Dial in again when the jam is cleared.
2. **Keep reading,** even when jammed, and discard any job that arrives after `JAM`. The jam takes effect as soon as the relay reads it, and its reply comes after those jobs. The relay reads nothing while it's sending a job that the network has no room for, so a `JAM` waits behind that job, and its tray waits too. The network holds about 250 KB of unread jobs, plus the printer's own receive buffer.
3. **Hold back an envelope until it gets `OK SEALED`.** If the job was written off by a jam or a person, a report gets `OK HELD job`. If a reprint has gone out, the statement was withdrawn, or `DESTROYED` has got `OK` for the job, it gets `OK VOID job 1` and a `DESTROY` line for all of its sheets. **A void job can become disputed again until it's destroyed.** If its reprint is written off too, so that the statement is waiting, another report on the job gets `OK HELD job`, and takes it off the scrap list.
4. **Stop when the connection is lost.** The jobs that it hadn't reported on are held. It can dial in again and send `SEALED` for those that it finished.

## An operator

Every reply is a listing that begins `OK count`. `TRAYS`, `HELD`, `SCRAP` and `STOPS` give 1,000 lines at most, so pass the last tray, job or stop to get the next ones.

| Send | |
|-|-|
| `PRINTERS` | Lists those that are signed in, as `name stock sheets`. |
| `TRAYS [after]` | Lists unfinished trays, as `name stock sheets open-or-ended printer`, and a count for each fate. |
| `TRAY name`, `STATEMENT name` | Lists a tray's statements, or one statement. |
| `HELD [after]` | Lists the statements to check. One is `disputed` if its printer reported on it after it was written off. |
| `FOUND job` | That held envelope is whole and sealed, and will be mailed. |
| `REPRINT job` | It isn't, and the printer has stopped working on it. Sends the statement out again, and lists what to destroy. |
| `WITHDRAW statement` | Takes a waiting or held statement out of the run for good, and lists anything to destroy. |
| `SCRAP [after]` | Lists all the sheets that have yet to be destroyed. |
| `DESTROYED job [sheets]` | Takes a job's sheets off that list. That's final: the job is never held, disputed or sealed again, and its statement keeps its fate. A job that's printing, held, disputed or sealed gets `ERR not_scrap`. `sheets` is 1 to 1,000, and if the list has a different number for the job, it gets `ERR count`. |
| `STOP kind name` | Prevents new jobs for a `PRINTER`, a `STATEMENT` or a `TRAY`. Lists what it's too late for: the statements of that printer, name or tray that are printing, held or disputed, by job number. Repeating it lists them afresh, and changes nothing. A printer name that has no token gets `ERR missing`. A sealed or withdrawn statement, or a finished tray, gets `ERR finished`. |
| `RESUME kind name` | Lifts that one stop, if it's there, and gets `OK 0`. |
| `STOPS [kind name]` | Lists the stops, as `kind name person`, and then `unseen` for a tray or a statement that hasn't arrived. They're sorted by kind and then name, bytewise. |

A late report can overtake a `DESTROY` line, by putting its job in dispute or by naming more of its sheets. So collect what `SCRAP` names, send `DESTROYED` **with the count of sheets,** and **shred only after `OK`.** After `ERR count`, read `SCRAP` again and fetch the rest. Without a count, `DESTROYED` clears whatever the entry has come to name.

A report on a job that's already destroyed lists all of its sheets again. Look for any that are left, and include those already shredded in the count.

### Stops

A stop only prevents new jobs, so statements are accepted and listed as usual, and reports, jams and decisions still work. `REPRINT` leaves a stopped statement waiting and stopped. A stop survives redials and restarts. A `NEXT` that's waiting is answered as soon as a stop or a resume makes work available to it.

- **A statement** is passed over. Its tray is dealt and let go as if it weren't there, but the manifest waits for it. Once resumed, it's dealt as a reprint is. It can be stopped before it arrives, and the stop ends when it's sealed or withdrawn.
- **A tray** has nothing dealt, and its printer moves on to other work, even if the tray is open. It stays that printer's until none of it is printing, and is then free. It keeps its age. It can be stopped before it arrives, and the stop ends when it finishes.
- **A printer** may sign in, report and ask, but gets no job. Each of its trays is free for others once none of that tray is printing. It can be stopped while it's away.

**A stuck printer that still sends `PING` keeps its tray until its connection ends,** even if it's stopped. Its job is still printing, so `FOUND`, `REPRINT` and `WITHDRAW` get `ERR not_held`. Disconnect it, or sign in with its token on another connection. Its jobs are then held, and the tray is free.

**Three jams stop a statement,** with `-` as the person, unless it has a stop already. A jam counts against it when `JAM job sheet` names its job, `sheet` is at least 1, and that jam takes the job back. Counts add up across printers and restarts, and lifting the statement's stop sets its count to zero. The jam's reply doesn't mention the stop, so watch `STOPS`. Don't name an operator `-`, since that person's stops would be listed in the same way.

Stopped work counts toward the buffer. A full one still lets in a statement that a printer is standing idle for, but never for a stopped printer or a stopped tray. So **a stopped open tray can keep the producer waiting,** with every later tray behind it, until it's resumed. An open tray with only stopped statements waiting counts as having none, so its next one, stopped or not, is let in for an idle printer. It can take any number of them past the buffer's size.
