# Notes

## Rules that must always hold
The owner's decisions at the end are their only exceptions.

1. Nobody is alerted until the configured number of heartbeats in a row have been missed, all of which fell due while the feed was open. Then an outage always begins, unless one is going on. Without `--hours`, the feed is always open.
2. An outage isn't over until the configured number of heartbeats in a row have been good, however much the session flaps.
3. Each outage gets exactly one alert mail, even if the relay is down for a while, and however many openings, closings, edits of the hours, handovers and restarts it spans. Whoever comes on call during it gets that same mail, unless they've had it.
4. Each person gets at most one recovery mail for an outage, and never that outage's alert after it. It comes after the alert, even for someone whose alert was deferred.
5. A login never uses a sequence number lower than the last one that the feed acknowledged, even after a restart.
6. Trouble with the mail or the on-call file never holds up the heartbeats. Trouble with the hours file holds up neither the heartbeats nor the mails.
7. Trouble with one outage's alert never keeps a later outage from being announced, and no alert is forgotten until somebody has it.
8. While the on-call file works and the relay takes each mail promptly, nobody is on call for over 70 seconds of an outage that has been announced without having its alert. If the watchdog was stopped, they count from its start. An alert that the relay never confirmed keeps its own waits, below.
9. If those on call don't change, an alert that somebody has only goes on to those who were deferred, or after a restart to those who were refused. A handover while there's no outage sends nothing.
10. Trouble with one person's address never keeps a mail from anybody else, unless the relay accepts the address and then fails the whole mail because of it. Each silence at an address may add its minute to their wait.
11. Trouble with a recovery mail never keeps a later outage from being announced.

## Other rules that a user would notice
- The first heartbeat is due one interval after startup. A feed that's down from the start is an outage like any other.
- A login has 10 seconds to be answered. A session is given up after `--down-after` unanswered heartbeats in a row.
- If the watchdog is frozen, only the heartbeat that was under way is judged for that time. An answer that reached its machine meanwhile counts.
- A restart counts heartbeats in a row afresh, though an outage goes on.
- Only an answered heartbeat or an opening resets the backoff, and a login alone doesn't. The connection at startup or at an opening counts as a try, so if it fails, the first wait is 2 seconds.
- An outage lasts from the first missed heartbeat of its run to the first good one of the run that ends it, by the wall clock, including any time that the watchdog wasn't running.
- Its reconnect attempts are all the connections that were tried from the last good heartbeat before it until it ended, including those that worked. If the last opening before its first missed heartbeat is later, they count from there.
- A heartbeat is open or closed by the hours in force as it falls due, and no edit changes that. One that's missed while the feed is closed breaks a run of either kind. A closing in which none falls due breaks nothing.
- Closing doesn't end an outage, and opening doesn't announce it again. Heartbeats, logins and mails go on at any hour.
- At each opening, the watchdog gives up any wait, try or session and connects at once, unless its session has had a heartbeat answered. An answer that came too late doesn't count.
- Openings and closings that pass during a freeze, or a jump of the clock, count as one of each. A watchdog that starts while the feed is closed logs that as a closing.
- "Within open hours" goes by the hours in force when the last of the good heartbeats is judged. It's saved then, so a mail that has to wait says the same.
- Sequence numbers jump by up to a million at a restart. If the state is lost, the feed's `REJECT` tells the watchdog where to go on from.
- The waiting mails are tried in rounds, oldest first, with waits of up to 30 seconds between rounds. So they go in order if the relay was down or refused everything, and is mended between rounds. An outage that's over by then still gets both.
- An alert that's refused, deferred or unconfirmed lets later outages' mails by. A new mail begins a round as soon as the try that's under way has finished. That round leaves out the refused and deferred alerts, if their last tries took a second or more in all.
- Once a later alert has got through ahead of it, an alert's waits double up to an hour. When it gets through, its recovery mail follows, unless another outage is going on at that moment. Then that mail is dropped, and so is the alert for anyone who was deferred.
- A restart forgets the waits and how each try went. It tries the waiting mails in order, and then the alerts that were overtaken.
- An alert that the relay never confirmed is sent again after 30 seconds, and then at doubling waits of up to an hour. Rounds leave it out.
- An alert is tried until the relay accepts it for at least one person. An address that it refuses for good is logged. Once somebody has the alert, that address isn't tried again for it until a restart, even if it goes off call and comes back.
- If the relay refuses an alert itself, before its text or after, it counts as deferred for everyone whose address was accepted. A recovery mail that's refused isn't tried again, unless it was also deferred for somebody and reached nobody.
- A reply that makes no sense counts as hanging up. If the relay hangs up just after refusing an address, the next one is tried again on a new connection before it's blamed. If the relay is gone by the next connection, and somebody has been deferred, so is everyone else.
- If the relay takes every address and then hangs up or goes silent, those who are off call count as deferred. If there are none, the mail is only waiting for the relay.
- A handover is noticed when the on-call file is read. A new spelling of an address, in other capitals, isn't one.
- A handover that's noticed during an outage makes its alert a new mail, which ends any wait. It goes to the newcomers together with anyone who is still waiting for it.
- Once somebody has the alert, it stays owed to a newcomer who goes off call again, or if the outage ends. Until it gets through, the newcomer is like anyone whose alert was deferred, so the others' recovery mail doesn't wait. If it was only waiting for the relay, it gets one try ahead of a later outage's alert.
- Someone whose alert the relay defers gets it later, and only then the recovery mail. The others' recovery mail doesn't wait for that, nor that for theirs. Once another outage has begun, their first failed try is their last, and they get no more once its alert has got through.
- A crash while a recovery mail is being tried loses that mail, and any that the outage still owed to deferred people. A signal only does if the disk fails or hangs meanwhile. It waits up to 30 seconds for the relay to confirm a mail.
- A recovery mail that has been deferred is dropped as soon as another outage begins, even in the middle of a try, unless it has been handed over. Someone who has only just had the alert, or is still owed it, keeps their try. An overtaken alert's also gives way to a later outage's recovery mail.
- A recovery mail that's waiting for the disk gets 5 seconds at most while a later alert is waiting, and is then dropped. Until it goes or is dropped, any alert that its own outage still owes waits too.
- While the on-call file has bad lines, that's logged, and those on call are its good addresses together with the last wholly good list.
- If the file is unreadable or too large, has no good address, or takes over 5 seconds to read, that's logged and the same people stay on call. After a read that hangs, the next is in an hour, or before the next mail. During an outage it's in a minute, though each read that hangs keeps a thread until the disk answers.
- The hours file has to be a regular file, or a link to one, that fits in memory. Only its first bad line is named. While it can't be used, the last good hours stay, and that's logged once for each new problem.
- A read of the hours file that hangs is given up and logged after 5 seconds. Each next one waits twice as long, up to an hour, but ends as soon as the disk answers.
- A disk that hangs under the state counts as one that's failing, unless it hangs in a rename, which stops everything. A signal waits up to 30 seconds for the state to be saved.
- The watchdog won't start if the on-call file can't be used or has a bad line, if the state is damaged or can't be saved, or if another one is using the state. It can't tell that if the `lock` file there has been deleted.

The owner has decided these:
- If the connection or the watchdog dies just as a mail is handed over, SMTP can't tell whether it arrived. A lost alert is worse than a repeated one, so an alert is sent again, with the same Message-ID. A recovery mail is "at most one", so it isn't.
- If the disk is full or failing, the alert is sent anyway, so a restart before the disk works again can announce that outage a second time. The recovery mail waits for the disk.
- The limits in README.md stay, and so do all the gaps that the two reviews in REVIEWS.md put to the owner.
- A restart during an outage tries again an address that was refused with the very first alert, like one that was refused at a handover.
- A `REJECT` may have a number that the watchdog never reserved, as after the state is lost. It saves the number before it logs in above it. If it dies before that save, its next login is too low, and the feed has to reject it once more.
- A heartbeat is judged even after a freeze. If the feed sent more meanwhile than the socket holds, which may be only 128 KB, the answer is held back and counts as missed. With `--down-after 1`, that's an alert.
- There's no separate mail for each person.
- Those on call are the addresses in a file, which the team keeps up to date.
- The recovery mail goes to those whose alert the relay confirmed, and whoever is on call by then. So a person whose handover wasn't noticed until the outage was over, or whose alert the relay refused for good, can get it alone.
- The protocol's lines are those in README.md.
- An on-call file in which every line is bad can't be used at all, so the same people stay on call.
- If an outage begins just after a relay that refused everything is mended, the waiting alerts go first if their last tries took under a second in all. Otherwise the new alert does.
- A restart forgets which alerts were slow or unconfirmed. So if a later alert is still waiting, one more try of each goes ahead of it, which takes 10 minutes if the relay never answers.
- A heartbeat that falls due between an opening and the login has no session, so it's missed, as during any reconnect. With `--down-after 1` that's an alert, though the feed was ready.
