# Notes

## Open questions
- **What if the relay never confirms a mail?** If the connection or the watchdog dies just as a mail is handed over, SMTP can't tell whether it arrived, so "exactly one" can't be kept. A lost alert is worse than a repeated one, so an alert is sent again, with the same Message-ID. A recovery mail is "at most one", so it isn't sent again.
- **What if the disk is full or failing?** The alert is sent anyway, so a restart before the disk works again can announce that outage a second time. The recovery mail waits for the disk.
- **Who is on call?** The spec names no rota. The watchdog reads a file of addresses before each mail, and the team keeps that file up to date.
- **Who gets the recovery mail after a handover?** Those who got the alert, and whoever is on call by then. So a person can get the recovery mail for an alert that went to a colleague.
- **What are the protocol's lines?** The spec gives none, so README.md defines them.

## Rules that must always hold
1. Nobody is alerted until the configured number of heartbeats in a row have been missed, and then an outage always begins.
2. An outage isn't over until the configured number of heartbeats in a row have been good, however much the session flaps.
3. Each outage gets exactly one alert mail, even if the relay is down for a while or the watchdog restarts.
4. Each outage gets at most one recovery mail, and it comes after the alert.
5. A login never uses a sequence number lower than the last one that the feed acknowledged, even after a restart.
6. Trouble with the mail never holds up the heartbeats.
