# Notes

## Rules that must always hold
Their only exceptions are the limits in README.md, and the ones below, which the owner has decided on.

1. Nobody is alerted until the configured number of heartbeats in a row have been missed, all of which fell due while the feed was open. Then an outage always begins, unless one is going on. Without `--hours`, the feed is always open.
2. An outage isn't over until the configured number of heartbeats in a row have been good, however much the session flaps.
3. Each outage gets exactly one alert mail, even if the relay is down for a while, and however many openings, closings, edits of the hours, handovers and restarts it spans. Whoever comes on call during it gets that same mail, unless they've had it.
4. Each person gets at most one recovery mail for an outage, and never that outage's alert after it. It comes after the alert, even for someone whose alert was deferred.
5. A login never uses a sequence number lower than the last one that the feed acknowledged, even after a restart.
6. Trouble with the mail or the on-call file never holds up the heartbeats. Trouble with the hours file holds up neither the heartbeats nor the mails.
7. Trouble with one outage's alert never keeps a later outage from being announced, and no alert is forgotten until somebody has it.
8. While the on-call file works and the relay takes each mail promptly, nobody is on call for over 70 seconds of an outage that has been announced without having its alert. If the watchdog was stopped, they count from its start. An alert that the relay never confirmed keeps its own waits, below.
9. If those on call don't change, an alert that somebody has only goes on to those who were deferred, or after a restart to those who were refused. A handover while there's no outage sends nothing.
10. Trouble with one person's address never keeps a mail from anybody else, unless the relay accepts the address and then fails the whole mail because of it, since there's no separate mail for each person. Each silence at an address may add its minute to their wait.
11. Trouble with a recovery mail never keeps a later outage from being announced.

### Exceptions
- If the connection or the watchdog dies just as a mail is handed over, SMTP can't tell whether it arrived. A lost alert is worse than a repeated one, so an alert is sent again, with the same Message-ID. A recovery mail is "at most one", so it isn't.
- If the disk is full, failing or hung, the alert is sent anyway, so a restart before the disk works again can announce that outage a second time. The recovery mail waits for the disk.
- A `REJECT` may have a number that the watchdog never reserved, as after the state is lost. It saves the number before it logs in above it. If it dies before that save, its next login is too low, and the feed has to reject it once more.
- Two heartbeats count as missed though the feed was ready, which is an alert with `--down-after 1`. One falls due between an opening and the login. The other's answer is held back during a freeze, behind more than the socket holds, which may be only 128 KB.

## Other rules that a user would notice
### The session and its outages
- The first heartbeat is due one interval after startup, and a feed that's down from the start is an outage like any other. A restart counts heartbeats in a row afresh, though an outage goes on.
- A login has 10 seconds to be answered. A session is given up after `--down-after` unanswered heartbeats in a row.
- Only an answered heartbeat or an opening resets the backoff. An opening also gives up any wait or try, and an answer that came too late doesn't save a session from it. The connection at startup or at an opening counts as a try, so if it fails, the first wait is 2 seconds.
- After a freeze, only the heartbeat that was under way is judged, and an answer that reached the machine meanwhile counts.
- An outage lasts from the first missed heartbeat of its run to the first good one of the run that ends it, by the wall clock, including any time that the watchdog wasn't running. "Within open hours" goes by the hours in force when the last of the good heartbeats is judged, even if the mail has to wait.
- Its reconnect attempts are all the connections that were tried from the last good heartbeat before it until it ended, including those that worked. If the last opening before its first missed heartbeat is later, they count from there.
- A heartbeat is open or closed by the hours in force as it falls due, and no edit changes that. One that's missed while the feed is closed breaks a run of either kind. A closing in which none falls due breaks nothing.
- Openings and closings that pass during a freeze, or a jump of the clock, count as one of each. A watchdog that starts while the feed is closed logs that as a closing.

### The mails
- **Retries.** The waiting mails are tried in rounds, oldest first, with waits of up to 30 seconds between rounds, even if their outage is over. A new mail begins a round as soon as the try that's under way has finished. That round leaves out the refused and deferred alerts, if their last tries took a second or more in all.
- **Alerts that are set aside.** An alert that was never confirmed is left out of the rounds, and sent again after 30 seconds. Its waits double up to an hour, as do those of an alert that a later one has overtaken.
- **Restarts.** A restart forgets the waits, how each try went and whose address was refused. It tries the waiting mails in order, and then the overtaken alerts. So a slow or unconfirmed alert gets one more try ahead of a later one, which takes 10 minutes if the relay never answers.
- **Deferrals.** Besides those in README.md, these people count as deferred:
  - everyone whose address was accepted, if the relay refuses an alert itself. A recovery mail that's refused is only tried again if it was also deferred for somebody and reached nobody.
  - those who are off call, if the relay takes every address and then hangs up or goes silent. If there are none, the mail is only waiting for the relay.
  - everyone else, if somebody has been deferred and the relay is gone by the next connection.
- **Hanging up.** A reply that makes no sense counts as hanging up. If the relay hangs up just after refusing an address, the next one is tried on a new connection before it's blamed.
- **Handovers.** A handover makes the alert a new mail, for the newcomers and anyone who is still waiting for it. A new spelling in other capitals isn't a handover, and nor is a refused address that comes back on call. Once somebody has the alert, a newcomer is like anyone who was deferred: they stay owed it if they go off call or the outage ends, and it neither waits for the others' recovery mail nor holds it up.
- **Giving way.** This is what a later outage does to an old one's mails:
  - An alert that nobody has had lets later mails by if it's refused, deferred or unconfirmed. When it gets through, its recovery mail follows, unless another outage is going on. Then that mail is dropped, and so is the alert for anyone who was deferred.
  - A recovery mail that has been deferred is dropped as the later outage begins, even in the middle of a try, unless it has been handed over. One that's waiting for the disk gets 5 more seconds, and any alert that its own outage still owes waits behind it. Someone who has only just had the alert, or is still owed it, keeps their try. An overtaken outage's deferred recovery mail also gives way to a later recovery mail.
  - For someone who is still owed an alert that others have had, the first failed try is the last, and they get no more once the later alert has got through. A newcomer whose alert was only waiting for the relay always gets that try.

### The files
- The watchdog won't start if the state is damaged, or if another one is using it. Sequence numbers jump by up to a million at a restart.
- A read of the on-call file is given up after 5 seconds. The next is then in an hour, or before the next mail. During an outage it's in a minute, though each read that hangs keeps a thread until the disk answers.
- The hours file has to be a regular file, or a link to one, that fits in memory. Each new problem with it is logged once. A read that hangs is given up and logged after 5 seconds. Each next one waits twice as long, up to an hour, but ends as soon as the disk answers.
