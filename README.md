# feedwatch
Holds a session open with a market-data feed, and mails whoever is on call about outages.
