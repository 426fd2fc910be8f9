# Reviews
The six bugs below have since been fixed. The owner has decided that the gaps stay, and README.md or NOTES.md has each of them.

## 2027-01-07, at 4ea1205
I ran the built program in real time, with `--interval 500ms`, against a scripted feed and relay. Only Ann is on call at first, unless a case says otherwise. Three bugs turned up. Each needs a relay that's slow or misbehaves, and the log shows failed tries, but nobody is mailed about them.

### Bugs, worst first
**1. A recovery mail that can't be sent keeps the next outage from being announced, even after a restart.**
- Input: the relay accepts every address and mail, but takes 7 seconds over each `RCPT`. Three shifts of three people are on call in turn during one outage, and all nine get its alert. The feed recovers, and 20 seconds later it goes down again.
- Right answer: the third shift gets the new alert, as they got the last one from the same relay. SPEC.md and rule 3 give each outage an alert, and NOTES.md drops a deferred recovery mail "so that it can't hold up that alert". The nine should get their recovery mail too.
- What it did: neither mail went in the 6 minutes that I waited, with a restart among them. It logged `couldn't reach the relay: the peer timed out` over and over. With eight people, both mails went.
- It also happens with two people. Ann and then Bo get the alert, and only Bo is now on call. The relay then hangs up at Ann's `RCPT`, or takes 90 seconds over it, and works for anyone else. The feed recovers and goes down again. Bo got no mail until the relay took Ann's address again, over 5 minutes later.

**2. One person's address keeps the alert from the others, even once that person is off call.**
- Input: Ann has the alert. The file is changed to only Bo, and the relay answers his `RCPT` with 421 and closes the connection, each time. After 70 seconds the file is changed to only Cy, whose address the relay accepts.
- Right answer: Cy has the alert within 70 seconds (rule 8), since the relay works for everyone who is on call. He also gets the recovery mail, being on call by then.
- What it did: every try stopped at Bo's address. Cy had no alert in the 330 seconds that the outage went on, and the recovery mail went to Ann alone. The next outage's alert reached Cy at once.
- It's the same if the relay just hangs up at Bo's address, or takes 90 seconds over it. With a 450, Cy gets both mails. If Bo and Cy are on call from the start, that 421 keeps the first alert from Cy too.

**3. A newcomer never gets the alert if the relay refuses the mail once, though it accepted his address.**
- Input: Ann has the alert. The file is changed to only Bo. For 70 seconds the relay answers each `RCPT` with 250, but refuses every mail with 554, at `DATA` or after the text. Then it's mended.
- Right answer: Bo gets the alert once it's mended. README.md says that it's "tried again like any alert", and a first alert that met the same 554 went 18 seconds after the mending. Only a refused address is to be left alone, and that's to be logged.
- What it did: it tried once, and logged `the mail wasn't sent: 554`, which names nobody. Bo was on call for another 200 seconds of the outage with a working relay and no alert, against rule 8. His first mail was the recovery mail.

### Gaps for the owner to decide
The documents name or allow each of these. I saw each happen, and each could hurt.
- **An old alert can hold up a newcomer's.** While the relay sat on another try of an earlier outage's unconfirmed alert, Bo came on call. He had nothing 400 seconds later. A try may take 10 minutes.
- **A crash loses a newcomer's alert, and everybody's recovery mail,** if it comes while that mail is being tried. With a relay that hangs before its greeting, that's most of the time. Nothing was sent or logged about it after the restart.
- **Mending an address's capitals doesn't help.** The relay refused `Bo@ops.test` with 550. The file was changed to `bo@ops.test`, and he got no alert.
- **Someone can be left thinking that the feed is still down.** Ann's alert arrived, but wasn't confirmed, and Bo took over before the next try. Only he got the recovery mail. A recovery mail that meets a single 554 is lost too.
- **Or that it's down again.** An old alert that had been deferred reached Bo just after the current outage's. It never got a recovery mail.
- **A restart with a typo in the on-call file watches nothing.** The running watchdog had put up with the same file.
- **With the `lock` file deleted,** a second watchdog started, and Ann got two alerts with different Message-IDs.
- **A slow relay stretches the 70 seconds.** One that took 15 seconds to greet made it 71.

These also behaved as NOTES.md says: its open question, a full standard error, a state that can't be saved at startup or later, the highest `REJECT`, a kill as an alert is handed over, and `--down-after 1` at an opening or after a freeze with a flood. I didn't try a disk that hangs in a rename, or a crash just after a `REJECT`.

### What else I tried, and found nothing in
- Handovers in a row, back again, while closed, while frozen, and while the relay was down across two outages and a restart.
- Six random runs, 422 outages in all, with handovers, signals, 450s, 550s and a relay that came and went. Each outage was announced, nobody had a mail twice or an alert after its recovery mail, and no login's number was too low.
- An on-call file with a byte order mark and CR LF, or that became a pipe. Both files behind a link that's swapped. A state that's cut short, removed while in use, or reached through a link. `REJECT` reasons with control bytes and bad UTF-8.
- 2,000 waiting outages, whose mails all went in order in 36 seconds, and a few minutes of very fast reconnects, with no leak.
- `feedwatch hours` against a Python model, on 600 random files in 13 zones, mostly around clock changes. They differed only for Havana in March 2027, where Python's zone data was older.

## 2027-01-07, a second review, at 20c3f80
I looked where the review above didn't: recovery mails that are deferred, TLS and the forms of SMTP, failing system calls, and the machine around the program. The setup is the same as above, and strace made the disk fail or hang. Three more bugs turned up. The code hasn't changed, so the three above are still open, and I didn't run them again.

### Bugs, worst first
**4. A recovery mail that's going to be dropped still holds up the next outage's alert, for up to minutes.**
- Input: the relay is down through five short outages and into a sixth, which goes on. The disk under `--state` fills up, and then the relay is mended.
- Right answer: the sixth alert goes soon after the others. NOTES.md says that with a full disk "the alert is sent anyway", and that a recovery mail that's deferred or waiting for the disk "is dropped once another outage begins, so that it can't hold up that alert".
- What it did: the alerts went 35 seconds apart, with `the recovery mail has to wait until the state can be saved` between them. The one for the outage that was going on came 175 seconds after the first, and no recovery mail went. With a good disk, all eleven mails went within a second.
- It also happens with a relay that works. The state can't be saved, the feed recovers, and 3½ minutes later it goes down again. The alert went 63 seconds after the outage was declared.
- And with a good disk. Ann has the alert, Bo takes over, and the relay answers Ann's address with 450. The feed recovers, Bo gets that mail, and 31 seconds later the feed goes down again. Bo's alert went 28 seconds after the outage was declared, and nothing was tried meanwhile.

**5. One person's deferred recovery mail keeps both mails from someone else.**
- Input: Ann has the alert. The relay goes down, and the file is changed to only Bo. After 75 seconds the feed recovers and the relay is back. It accepts Bo's address, but answers Ann's with `450 mailbox full`.
- Right answer: Bo gets the alert and then the recovery mail, as he does within 3 seconds if Ann's mailbox has room. README.md says that someone whose alert is still waiting gets that first, and that "one stuck mail or address doesn't hold up another".
- What it did: for 5 minutes, with a restart among them, it only tried Ann, who was off call. Bo's address was never offered to the relay, and the log never named him. Then another outage began, and he never got either mail of the first. NOTES.md allows that loss once another outage begins, but not the wait before it.
- It needs no handover. Ann and Bo are on call, and Bo's alert is deferred with 450 until the feed recovers. From then on only Ann's address is deferred. Bo got nothing until her mailbox had room, 5 minutes later.

**6. A huge on-call file stops the heartbeats, or ends the watchdog.** It takes an accident, such as the wrong file being put there.
- Input: while the watchdog runs, `truncate -s 100G on-call`, which is more than the machine's memory.
- Right answer: that's logged, and the same people stay on call, as for any file that can't be read. Rule 6 says that trouble with this file never holds up the heartbeats. An hours file of that size is outlived.
- What it did: at the next read it logged `stopped: Memory`, and exited with 102. Nobody was mailed. If the feed went down first, it died just before the alert. A restart ended the same way, without naming the file.
- With a 1 GB log in the file's place, nothing went to the feed for 6 seconds, and with a link to /dev/zero, for 5. Those took 1.9 and 3.6 GB of memory.

### Gaps for the owner to decide
I saw each of these happen.
- **A signal can lose a recovery mail,** though NOTES.md says that it doesn't. The disk filled up while the relay was slow to greet, and then came SIGTERM. It exited with 1, as README.md says, but didn't say that a mail was lost, and the restart sent none. It's the same if the disk hangs.
- **A wrong relay password goes unnoticed until the first outage.** The relay isn't called before then, and after that the log only has `the mail wasn't sent: 535`. There's no way to send a test mail.
- **A relay that takes few addresses at a time stretches the 70 seconds,** since the waits double though each try reaches somebody. With one address for each mail, the last of nine people had the alert 121 seconds after the first. SMTP asks a relay to take at least 100.
- **A disk that hangs in a rename stops everything,** as README.md says. There was no login and no alert until I let it go, 39 seconds later.

### What else I tried, and found nothing in
- STARTTLS, implicit TLS, TLS 1.2, `AUTH LOGIN`, and a CA file that's replaced while it runs. The TLS helper killed, signaled along with the watchdog in the middle of a mail, or deleted while it runs. 300 outages over TLS, whose 600 mails went in order, with no leak to speak of.
- A relay with only `HELO`, with pipelining, with replies that have several lines, come a byte at a time or aren't UTF-8, or that resets or says 421 just after its 250. 500 people on call, and the oddest and longest addresses.
- A `REJECT` followed by a reset, and reasons with odd Unicode, across a restart. A crash just after a `REJECT` costs one more, as NOTES.md says.
- Edits of the hours, an outage and a signal during an endless flood. An IPv6 feed. The files' folder, or the state's, swapped while it runs. A standard error that's closed or on a full disk. Syncs that fail.
- About 45 odd or malformed hours files, and the first and last dates. In a simulation, the clock set back or forward by up to 11 years around a handover.
