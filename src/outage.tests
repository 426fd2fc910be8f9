// An outage as state.json has it.
fn saved(recovery_deferred: Str, recovery_tried: Str) -> Text {
  facts = `"id":"A","began":"2027-01-01T00:00:00.000Z","missed":3,"cause":"silence","attempts":1`
  alert = `"alerted":["ann@ops.test"],"alert_deferred":["bo@ops.test"],"has_newcomers":true`
  recovery = "\"recovery_deferred\":{recovery_deferred},\"recovery_tried\":{recovery_tried}"
  "\{{facts},{alert},{recovery}}"
}

test "an outage is read from the saved state's lists, and written back as it was" {
  (deferred, audience) =
    each<(Str, Audience)>(("[]", :everybody), (`["cy@ops.test"]`, :only(["cy@ops.test"])))
  (tried, progress) =
    each<(Str, Progress)>(("[]", :in_turn), (`["di@ops.test"]`, :stuck(["di@ops.test"])))
  outage = json.decode<Outage>(saved(deferred, tried))
  expect outage.alerted == ["ann@ops.test"] and outage.alert_owed_to == ["bo@ops.test"]
  expect outage.recovery_owed_to == audience and outage.recovery_progress == progress
  expect json.encode(outage) == saved(deferred, tried)
}
