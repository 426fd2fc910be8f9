# Reviews

## 2027-01-07, at 4ea1205
I ran the built program in real time, with `--interval 500ms`, against a scripted feed and relay. Only Ann is on call at first, unless a case says otherwise. Three bugs turned up. Each needs a relay that's slow or misbehaves, and the log shows failed tries, but nobody is mailed about them.

### Bugs, worst first
**1. A recovery mail that can't be sent keeps the next outage from being announced, even after a restart.**
- Input: the relay accepts every address and mail, but takes 7 seconds over each `RCPT`. Three shifts of three people are on call in turn during one outage, and all nine get its alert. The feed recovers, and 20 seconds later it goes down again.
- Right answer: the third shift gets the new alert, as they got the last one from the same relay. SPEC.md and rule 3 give each outage an alert, and NOTES.md drops a deferred recovery mail "so that it can't hold up that alert". The nine should get their recovery mail too.
- What it did: neither mail went in the 6 minutes that I waited, with a restart among them. It logged `couldn't reach the relay: the peer timed out` over and over. With eight people, both mails went.
- It also happens with two people. Ann and then Bo get the alert, and only Bo is now on call. The relay then hangs up at Ann's `RCPT`, or takes 90 seconds over it, and works for anyone else. The feed recovers and goes down again. Bo got no mail until the relay took Ann's address again, over 5 minutes later.

**2. One person's address keeps the alert from the others, even once that person is off call.**
- Input: Ann has the alert. The file is changed to only Bo, and the relay answers his `RCPT` with 421 and closes the connection, each time. After 70 seconds the file is changed to only Cy, whose address the relay accepts.
- Right answer: Cy has the alert within 70 seconds (rule 8), since the relay works for everyone who is on call. He also gets the recovery mail, being on call by then.
- What it did: every try stopped at Bo's address. Cy had no alert in the 330 seconds that the outage went on, and the recovery mail went to Ann alone. The next outage's alert reached Cy at once.
- It's the same if the relay just hangs up at Bo's address, or takes 90 seconds over it. With a 450, Cy gets both mails. If Bo and Cy are on call from the start, that 421 keeps the first alert from Cy too.

**3. A newcomer never gets the alert if the relay refuses the mail once, though it accepted his address.**
- Input: Ann has the alert. The file is changed to only Bo. For 70 seconds the relay answers each `RCPT` with 250, but refuses every mail with 554, at `DATA` or after the text. Then it's mended.
- Right answer: Bo gets the alert once it's mended. README.md says that it's "tried again like any alert", and a first alert that met the same 554 went 18 seconds after the mending. Only a refused address is to be left alone, and that's to be logged.
- What it did: it tried once, and logged `the mail wasn't sent: 554`, which names nobody. Bo was on call for another 200 seconds of the outage with a working relay and no alert, against rule 8. His first mail was the recovery mail.

### Gaps for the owner to decide
The documents name or allow each of these. I saw each happen, and each could hurt.
- **An old alert can hold up a newcomer's.** While the relay sat on another try of an earlier outage's unconfirmed alert, Bo came on call. He had nothing 400 seconds later. A try may take 10 minutes.
- **A crash loses a newcomer's alert, and everybody's recovery mail,** if it comes while that mail is being tried. With a relay that hangs before its greeting, that's most of the time. Nothing was sent or logged about it after the restart.
- **Mending an address's capitals doesn't help.** The relay refused `Bo@ops.test` with 550. The file was changed to `bo@ops.test`, and he got no alert.
- **Someone can be left thinking that the feed is still down.** Ann's alert arrived, but wasn't confirmed, and Bo took over before the next try. Only he got the recovery mail. A recovery mail that meets a single 554 is lost too.
- **Or that it's down again.** An old alert that had been deferred reached Bo just after the current outage's. It never got a recovery mail.
- **A restart with a typo in the on-call file watches nothing.** The running watchdog had put up with the same file.
- **With the `lock` file deleted,** a second watchdog started, and Ann got two alerts with different Message-IDs.
- **A slow relay stretches the 70 seconds.** One that took 15 seconds to greet made it 71.

These also behaved as NOTES.md says: its open question, a full standard error, a state that can't be saved at startup or later, the highest `REJECT`, a kill as an alert is handed over, and `--down-after 1` at an opening or after a freeze with a flood. I didn't try a disk that hangs in a rename, or a crash just after a `REJECT`.

### What else I tried, and found nothing in
- Handovers in a row, back again, while closed, while frozen, and while the relay was down across two outages and a restart.
- Six random runs, 422 outages in all, with handovers, signals, 450s, 550s and a relay that came and went. Each outage was announced, nobody had a mail twice or an alert after its recovery mail, and no login's number was too low.
- An on-call file with a byte order mark and CR LF, or that became a pipe. Both files behind a link that's swapped. A state that's cut short, removed while in use, or reached through a link. `REJECT` reasons with control bytes and bad UTF-8.
- 2,000 waiting outages, whose mails all went in order in 36 seconds, and a few minutes of very fast reconnects, with no leak.
- `feedwatch hours` against a Python model, on 600 random files in 13 zones, mostly around clock changes. They differed only for Havana in March 2027, where Python's zone data was older.
