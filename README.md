# feedwatch
feedwatch is a watchdog for a market-data feed. It stays logged in and sends heartbeats, and it mails whoever is on call when the feed goes down and again when it recovers. An outage only begins after several missed heartbeats in a row, and only ends after several good ones, so a flapping session gives one alert and not dozens. The recovery mail says how long the outage lasted and how many reconnects were tried. If you give it the feed's trading hours, it pages nobody for a night or for planned maintenance.

## Running it
These commands build it, which takes a few minutes, and then run it for half a minute against a pretend feed and mail relay. Run them from the top of this project.

    stet release -o out/feedwatch
    mkdir -p tmp/demo && echo ann@example.com > tmp/demo/on-call
    python3 test/peers.py &
    sleep 1
    timeout 28 out/feedwatch --feed 127.0.0.1:7000 --user ops --interval 1s \
      --on-call tmp/demo/on-call --from watchdog@example.com \
      --relay 127.0.0.1:2525 --relay-tls off --state tmp/demo/state

The feed goes silent for a while, and the relay prints two mails to Ann, "Feed DOWN" and then "Feed recovered". To watch a real feed, copy the whole of out/ to a Linux host, and give it your own options. Those with no default are required.

| Option | Default | What it does |
|-|-|-|
| `--feed HOST:PORT`, `--user NAME` | | These name the feed, and who to log in as. |
| `--on-call FILE` | | This file lists the addresses to mail. |
| `--from ADDRESS`, `--relay HOST:PORT` | | These name the mails' sender, and the SMTP relay. |
| `--state FOLDER` | | This keeps sequence numbers, outages and unsent mails across restarts. Each feed needs its own. |
| `--relay-tls` | `starttls` | Use `implicit` for port 465, or `off` for no TLS. For a private CA, set `SSL_CERT_FILE`. |
| `--relay-user NAME` | none | It signs in to the relay, with the password in `RELAY_PASSWORD`. |
| `--hours FILE` | always open | This file has the feed's trading hours. |
| `--interval` | `5s` | This is the time between heartbeats. |
| `--down-after`, `--up-after` | `3`, `3` | These say how many missed heartbeats begin an outage, and how many good ones end it. |
| `--max-backoff` | `30s` | The wait before a reconnect starts at 1s, and doubles up to this. |

It stays in the foreground and logs to standard error, which suits a systemd service. SIGTERM, SIGINT or SIGHUP stops it with exit code 0, unless the relay or the disk keeps it waiting for 30 seconds, when the signal itself ends it. It exits with 2 for a wrong option, and with 1 if it can't start or can't save its state on the way out.

## Who is on call
The on-call file has one address on each line. A `#` at the start of a line, or after a space, begins a comment. The file is read every minute and before each mail, so a handover needs no restart.

The watchdog won't start if the file has a bad line, lists nobody, is over 1,000,000 bytes or can't be read. If that happens later, it's logged. While there's a bad line, the mails go to both the file's good addresses and the last wholly good list. If it has no good address or can't be used at all, the same people stay on call.

While the relay is prompt, whoever comes on call during an outage gets its alert within 70 seconds, whether the feed is open or closed. If the file was edited while the watchdog was stopped, the 70 seconds count from its start. It's the same mail, with the same subject, text and Message-ID, and those who already have it don't get it again. A handover while there's no outage sends nothing.

The recovery mail goes to those whose alert the relay confirmed, and whoever is on call by then. So if the outage is over before a handover is noticed, or the newcomer's address was refused, they only get the recovery mail.

## Trouble with the relay
Mails wait while the relay is down, and then go in order. The relay has a minute for each reply, and ten to confirm a mail. After each try, the log names those whom it's known not to have reached.

An address is *deferred* if the relay answers it with 4xx, hangs up at it or is silent for that minute. The others get the mail straight afterwards, and that person is tried again. They get the alert before the recovery mail, though they may lose both once another outage begins. A recovery mail that has been deferred is dropped then, so that the new alert goes at once.

An alert is tried until somebody has it. After that, an address that the relay refuses for good is logged, and isn't tried again for that alert until a restart. If the relay refuses the mail itself, the alert stays owed.

## Trading hours
These commands write an hours file, and check it by printing when the feed is open in the seven local days from a date.

    printf '%s\n' 'zone America/New_York' \
      'open mon-fri 09:30-16:00' \
      'closed 2027-03-11              # holiday' \
      'closed 2027-03-12 13:00-16:00  # early close' > tmp/demo/hours
    out/feedwatch hours tmp/demo/hours 2027-03-10

The check exits with 1 for a bad file, and with 2 for a bad date. Here it prints these lines.

    2027-03-10 14:30:00 UTC to 2027-03-10 21:00:00 UTC
    2027-03-12 14:30:00 UTC to 2027-03-12 18:00:00 UTC
    2027-03-15 13:30:00 UTC to 2027-03-15 20:00:00 UTC
    2027-03-16 13:30:00 UTC to 2027-03-16 20:00:00 UTC

- The file needs exactly one `zone` line, with an IANA name, and at least one `open` line, in any order. Comments and blank lines are as in the on-call file.
- Days are one of `mon` to `sun`, or a range, which may wrap, like `sun-thu`.
- Times are `HH:MM` or `HH:MM:SS`, and an end may be `24:00`. A span includes its start but not its end. An end that isn't after its start is on the next day. A date alone means that whole day.
- The feed is open whenever the zone's clock shows a time that's in some `open` span and no `closed` one. The zones' rules are built into the program, so build it again with a newer Stet if the feed's country changes them.
- An edit takes effect within 10 seconds. A file that's bad or unreadable is refused at startup, with the number of its first bad line. Later on that's logged, and the last good hours stay.

Logins and heartbeats go on while the feed is closed, but only heartbeats that fell due while it was open can begin an outage. Each opening and closing is logged, and at an opening the watchdog connects afresh at once, unless its session has had a heartbeat answered. An outage goes on through a closing, and its recovery mail has a line such as `Within open hours: 10m0s`.

## Limits
- **A stuck log or disk can stop the watchdog without a mail.** It stops altogether while standard error is full and nobody reads it, or if the disk hangs just as a save renames its file. Send the log to something that keeps reading, such as the journal, and keep `--state` on a local disk. The process stays alive, so have a check from outside too, such as the feed noticing that this user's heartbeats have stopped. Then clear whatever is stuck.
- **It won't start on a full disk,** since it has to save its sequence numbers first. It exits with 1, and nothing is watched. Monitor the free space under `--state`, and have the service manager report a failed start and try again. Free some space, but leave the state's own files alone.
- **A `REJECT` with the highest number, 999999999999999999, uses up the sequence numbers.** The watchdog alerts that it "couldn't reserve a sequence number", and can't log in again, even after a restart. Stop it, have the feed's number for this user put right, set `reserved` to 0 in the state folder's `state.json`, and start it. Deleting that file works too, but forgets the outage and any unsent mails.
- **One address can keep a mail from everybody,** if the relay accepts it and then fails the whole mail because of it. There's no separate mail for each person, so while that person is on call, the others wait for the alert too, and lose a recovery mail that's refused. The log names them all, so find the address in the relay's own log, and take it out of the on-call file. If the relay was hanging up, the others then have the alert within 35 seconds.
- **A slow relay stretches the 70 seconds.** Mails go one at a time, so a newcomer also waits for a try that's under way, even of an earlier outage's alert, which can take over 10 minutes. If the relay takes few addresses for each mail, there's a wait of up to 30 seconds before each next few.
- **An alert can arrive twice.** That happens if its confirmation is lost, if the watchdog dies before it has saved that confirmation, or if it restarts while its disk is failing.
- **A recovery mail can be lost, which leaves people thinking that the feed is down.** That happens if the relay refuses it, or if the watchdog crashes while it's being tried, or is stopped then while its disk is failing. Those last two also lose any alert that the outage still owed, and nothing is logged about it. While the relay hangs, the mail is being tried most of the time. Someone who goes off call with an alert that was never confirmed gets no recovery mail either.
- **An old alert can look like a new outage.** One that only gets through during a later outage arrives after that outage's alert, and never has a recovery mail. Its "Down since" line tells them apart.
- **Changing the capitals of an address that was refused doesn't get it that outage's alert,** until a restart.
- **It won't restart with a bad line in the on-call file,** though a running watchdog puts up with one. Mend the file when that's logged.
- **A wrong relay password isn't noticed until the first outage,** since the relay isn't called before then, and there's no test mail. To try it, run the watchdog against a closed port with a state folder of its own.
- **Don't delete the state's `lock` file.** A second watchdog could then start, and each would send its own mails.

## The protocol
Lines go over TCP, and end with LF or CR LF. `N` is a sequence number below 10^18. Each line that the watchdog sends has a higher one than the last, though there may be gaps.

| The watchdog sends | The feed answers |
|-|-|
| `LOGIN USER N` | `WELCOME N` |
| `HEARTBEAT N` | `HEARTBEAT N` |
| either | `REJECT N REASON`, which ends the session. `N` is the last number that it acknowledged, or 0 |

Other lines from the feed are ignored, and so is a `WELCOME` or `HEARTBEAT` whose number is above every one that the watchdog has sent. Any `REJECT` is believed. A heartbeat is good if its answer comes before the next one is due. Otherwise it's missed, and so is one that falls due while there's no session.

## What's proved
SPEC.md has three rules, and this is how much of each is proved.

1. **An outage begins only after enough missed heartbeats, and ends only after enough good ones.** Within one run, it begins exactly when `--down-after` in a row were missed while the feed was open, and ends exactly when `--up-after` in a row were good. Each heartbeat is judged once, and is good exactly when its own answer was read before the next fell due.
2. **Each outage has one alert, and then at most one recovery mail.** Once the outage is saved, its alert stays owed until the relay confirms it for somebody. The relay confirms it at most once for each address, and once more for each crash before that's saved. Tries that it never confirmed aren't counted, though they may have arrived. The recovery mail only goes once the outage has ended and somebody has its alert. No address gets it twice, or gets the alert after it. **This proof is of a model,** which runs the real list of outages among saves, crashes, handovers and the relay's answers in any order.
3. **A login never reuses a sequence number.** Within one run, each line has a higher number than every earlier line and every `REJECT`. Only numbers that have been reserved on the disk are sent.

Some other rules are proved too. The feed counts as open at just the times that the hours file's spans give, and an opening only keeps a session that has had a heartbeat answered. Whoever is found on call during an announced outage, and is new to it, becomes owed its alert. When a recovery mail is due, it's all that can keep a later outage's alert from being in line.

## What's only tested
Everything else is only tested. These are the parts that matter most.

- **It isn't proved that any mail is actually sent,** how soon, or that different outages' mails keep their order. So the 70 seconds, the waits between tries, and that one stuck mail or address doesn't hold up another are only tested. So are how long a newcomer stays owed the alert, and what follows when the relay refuses an address or a mail.
- **The mails' model takes some things for granted.** It assumes that each change is kept and is on the disk when it's said to be, that outages have different ids, that no mail lists an address twice, and that the relay's replies are read correctly.
- **Restarts are only tested for the first and third rules.** That covers carrying on an outage, and going on from above the reserved numbers.
- **So is the work around the rules.** That's reading and writing the feed's lines, logging in and hanging up, cutting short a connection that hangs, the backoff, waking on time, reading an answer that's waiting, checking the hours on time and before each heartbeat, reading the two files and following their edits, the mails' wording, times and counts, what `feedwatch hours` prints, and shutting down. It also covers that trouble with the mail, the files or the disk doesn't hold up the heartbeats.

The tests run the whole program against a plain model, and under simulated crashes, power cuts, freezes, disk faults and network faults. Scripts run the built program with real sockets, TLS, signals, freezes and huge files. As it runs, the program also checks that outages begin and end by turns, and that none is first announced ahead of an earlier one's recovery mail that's due.
