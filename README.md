# feedwatch
Holds a session open with a market-data feed, and mails whoever is on call when the feed goes down and again when it recovers. An outage begins after several missed heartbeats in a row and ends after several good ones, so a flapping session gives one alert. The recovery mail has the outage's length and the number of reconnect attempts.

## Running it
Build it with `stet release -o out/feedwatch`, and ship the whole of out/. This half-minute demo runs it against a pretend feed that goes silent for a while, and a relay that prints the two mails:

    mkdir -p tmp/demo && echo ann@example.com > tmp/demo/on-call
    python3 test/peers.py &
    timeout 30 out/feedwatch --feed 127.0.0.1:7000 --user ops --interval 1s \
      --on-call tmp/demo/on-call --from watchdog@example.com \
      --relay 127.0.0.1:2525 --relay-tls off --state tmp/demo/state

| Option | Default | |
|-|-|-|
| `--feed HOST:PORT`, `--user NAME` | | The feed, and who to log in as |
| `--on-call FILE` | | One address on each line, with `#` for comments. It's read before each mail, so a handover needs no restart |
| `--from ADDRESS`, `--relay HOST:PORT` | | The mails' sender, and the SMTP relay |
| `--relay-tls` | `starttls` | Or `implicit` for port 465, or `off`. For a private CA, set `SSL_CERT_FILE` |
| `--relay-user NAME` | none | Signs in to the relay, with the password in `RELAY_PASSWORD` |
| `--state FOLDER` | | Keeps sequence numbers, outages and unsent mails across restarts. Each feed needs its own |
| `--interval` | `5s` | The time between heartbeats |
| `--down-after`, `--up-after` | `3`, `3` | How many missed heartbeats begin an outage, and how many good ones end it |
| `--max-backoff` | `30s` | The wait before a reconnect starts at 1s, and doubles up to this |

It stays in the foreground and logs to standard error, which suits a systemd service. SIGTERM, SIGINT or SIGHUP stops it with exit code 0. It exits with 2 for a wrong option, and with 1 if it can't start or can't save its state on the way out.

## The protocol
Lines go over TCP, and end with LF or CR LF. `N` is a sequence number below 10^18. Each line that the watchdog sends has a higher one than the last, though there may be gaps.

| The watchdog sends | The feed answers |
|-|-|
| `LOGIN USER N` | `WELCOME N` |
| `HEARTBEAT N` | `HEARTBEAT N` |
| either | `REJECT N REASON`, which ends the session. `N` is the last number that it acknowledged, or 0 |

Other lines from the feed are ignored. A heartbeat is good if its answer comes before the next one is due. Otherwise it's missed, and so is one that falls due while there's no session.

## What's proved
- An outage begins exactly when the configured number of heartbeats in a row were missed, and ends exactly when the configured number in a row were good.
- A login's number is above that of every reply that the session has been given. No login or heartbeat goes above the reservation that the session is given.
- An outage isn't dropped until the relay is recorded as having accepted its alert for somebody, and the alert isn't chosen again for an address that's recorded as having it.
- A recovery mail is only chosen for an outage that has ended and whose alert was accepted. It's only put back for another try if the relay was unavailable or deferred it.

The rest is only tested: judging each heartbeat, the backoff, reading the feed's lines and the relay's replies, the mails' wording, keeping these rules across a restart, and the code that joins the parts. The tests run the whole program under simulated crashes, power cuts, disk faults and network faults, and the built program with real sockets, TLS and signals. That an outage never begins during another is checked at run time.

An alert can arrive twice if its confirmation is lost, or if the watchdog restarts while its disk is failing. NOTES.md says why.
