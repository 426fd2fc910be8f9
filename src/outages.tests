import ./letters { Kind }

const ann: Address = "ann@ops.test"
const bo: Address = "bo@ops.test"

fn Outages.add(edit self, id: Str) {
  @begin(Outage { id, began: Moment.epoch(), missed: 3, cause: "silence", attempts: 1 })
}

fn Outages.recover(edit self) { @end(Moment.epoch() + 1m) }

// Takes the next letter and settles it, by default as accepted for everyone.
fn Outages.post(edit self, on_call: People, delivery: Delivery? = none) -> Text {
  _ = @drop_stuck_recovery()
  mail = copy @in_line().first() else return "nothing"
  @post_mail(mail, on_call, delivery)
}

// Takes an outage's alert, whether or not it's next.
fn Outages.post_for(edit self, id: Str, on_call: People, delivery: Delivery? = none) -> Text {
  @post_mail(Mail { outage_id: id, kind: :alert }, on_call, delivery)
}

fn Outages.post_mail(edit self, mail: Mail, on_call: People, delivery: Delivery?) -> Text {
  letter = @take_letter(mail, on_call) else return "nothing"
  _ = @settle(letter, delivery else :answered(letter.to, []))
  kind = if letter.kind is :alert { "alert" } else { "recovery" }
  "{kind} {letter.outage.id} to {letter.to.map(person => copy person.cut('@').0).join(" ")}"
}

fn during_outage() -> Outages {
  var outages = Outages.new()
  outages.add("A")
  outages
}

fn after_outage() -> Outages {
  var outages = during_outage()
  expect outages.post([ann, bo]) == "alert A to ann bo"
  outages.recover()
  outages
}

test "mails that had to wait go out in order, once each" {
  var outages = during_outage()
  outages.recover()
  outages.add("B")
  for mail in ["alert A to ann", "recovery A to ann", "alert B to ann"] {
    expect outages.post([ann], :unavailable) == mail
    expect outages.post([ann]) == mail
  }

  expect outages.post([ann]) == "nothing" and outages.is_ongoing()
}

test "an alert is tried until the relay accepts it for somebody" {
  var outages = during_outage()
  outages.recover()
  delivery: Delivery = each(:unavailable, :in_doubt, :answered([], []), :answered([], [ann]))
  expect outages.post([ann], delivery) == "alert A to ann"
  expect outages.post([bo]) == "alert A to bo"
}

test "a deferred alert is tried again for just that person, without holding up the recovery mail" {
  var outages = during_outage()
  _ = outages.post([ann, bo], :answered([ann], [bo]))
  expect outages.post([ann, bo], :answered([], [bo])) == "alert A to bo"
  outages.recover()
  expect outages.post([ann]) == "recovery A to ann"
}

fn with_bo_deferred() -> Outages {
  var outages = during_outage()
  _ = outages.post([ann, bo], :answered([ann], [bo]))
  outages.recover()
  outages
}

test "whatever becomes of the others' recovery mail, a deferred person still gets both mails" {
  var outages = with_bo_deferred()
  on_call: People = [ann, each(bo, "Bo@OPS.test")]
  delivery: Delivery = each(:answered([ann], []), :answered([], []), :in_doubt)
  expect outages.post(on_call, delivery) == "recovery A to ann"
  for mail in ["alert A to bo", "recovery A to bo", "nothing"] {
    expect outages.post(on_call) == mail
  }
}

test "an alert that's only owed to a deferred person gives way to the next alert" {
  var outages = with_bo_deferred()
  _ = outages.post([ann, bo])
  outages.add("B")
  delivery: Delivery = each(:answered([], [bo]), :answered([], []), :in_doubt, :unavailable)
  expect outages.post([ann, bo], delivery) == "alert A to bo"
  expect outages.post([ann, bo]) == "alert B to ann bo"
}

test "after a handover, both people hear of the recovery" {
  var outages = during_outage()
  _ = outages.post([ann])
  expect outages.post([bo]) == "nothing"
  outages.recover()
  expect outages.post([bo]) == "recovery A to ann bo"
}

test "a recovery mail that may have arrived, or was refused, isn't sent again" {
  var outages = after_outage()
  _ = outages.post([ann], each(:in_doubt, :answered([], [])))
  expect outages.list == []
}

test "a deferred recovery mail is tried again, but gives way to the next alert" {
  var outages = after_outage()
  _ = outages.post([ann], :answered([ann], [bo]))
  expect outages.post([ann], :answered([], [bo])) == "recovery A to bo"
  expect outages.post([ann], :unavailable) == "recovery A to bo"
  outages.add("B")
  expect outages.post([ann]) == "alert B to ann"
}

test "a recovery mail that's deferred on its first try gives way to an alert that's waiting" {
  var outages = after_outage()
  outages.add("B")
  expect outages.post([ann], :answered([], [ann, bo])) == "recovery A to ann bo"
  expect outages.post([ann]) == "alert B to ann"
}

test "a recovery mail that's dropped for one person still goes to another who has just been alerted" {
  var outages = with_bo_deferred()
  expect outages.post([ann, bo], :answered([], [ann])) == "recovery A to ann"
  expect outages.post_for("A", [ann, bo]) == "alert A to bo"
  outages.add("B")
  expect outages.post([ann, bo]) == "recovery A to bo"
  expect outages.post([ann, bo]) == "alert B to ann bo"
}

test "a mail that's deferred for somebody stays owed or gives way, and any other is finished" {
  kind = each(Kind.all)
  is_deferred = each(false, true)
  is_down_again = each(false, true)
  var outages = with_bo_deferred()
  expect outages.post([ann]) == "recovery A to ann"
  if kind is :recovery { expect outages.post([ann]) == "alert A to bo" }
  if is_down_again { outages.add("B") }
  letter = outages.take_letter(Mail { outage_id: "A", kind }, [ann]) else panic("it's owed")
  expect outages.settle(letter, if is_deferred { :answered([], [bo]) } else { :answered([bo], []) })
    == if not is_deferred { :finished } else if is_down_again { :gave_way } else { :still_owed }
}

test "only attempts during an outage are counted" {
  var outages = during_outage()
  outages.count_attempt()
  outages.recover()
  outages.count_attempt()
  expect outages.list[0].attempts == 2
}

test "attempts go to the outage that's going on, and not to one whose mails are waiting" {
  var outages = after_outage()
  outages.add("B")
  outages.count_attempt()
  expect outages.list.map(outage => outage.attempts) == [1, 2]
}

test "a new spelling in the on-call file doesn't double a recovery mail" {
  var outages = after_outage()
  expect outages.post(["Ann@OPS.test"]) == "recovery A to ann bo"
}

// A's alert hasn't got through, and B's has.
fn with_alert_overtaken() -> Outages {
  var outages = during_outage()
  outages.recover()
  outages.add("B")
  expect outages.post_for("B", [ann]) == "alert B to ann"
  expect outages.overtaken.map(outage => outage.id) == ["A"] and outages.in_line() == []
  outages
}

test "an alert isn't overtaken by one that didn't get through either" {
  var outages = during_outage()
  outages.recover()
  outages.add("B")
  before = outages
  delivery: Delivery = each(:unavailable, :in_doubt, :answered([], []), :answered([], [ann]))
  expect outages.post_for("B", [ann], delivery) == "alert B to ann" and outages == before
}

test "an overtaken alert stays owed, and has no recovery mail while another outage is going on" {
  var outages = with_alert_overtaken()
  delivery: Delivery = each(:unavailable, :in_doubt, :answered([], []), :answered([], [ann]))
  expect outages.post_for("A", [ann], delivery) == "alert A to ann"
  expect outages.post_for("A", [bo]) == "alert A to bo"
  outages.recover()
  expect outages.post([ann]) == "recovery B to ann" and outages == Outages.new()
}

test "an outage that begins as an overtaken alert is being sent drops its recovery mail too" {
  var outages = with_alert_overtaken()
  outages.recover()
  expect outages.post([ann]) == "recovery B to ann"
  letter = outages.take_letter(Mail { outage_id: "A", kind: :alert }, [ann]) else panic("it's owed")
  outages.add("C")
  expect outages.settle(letter, :answered([ann], [])) == :gave_way
  expect outages.post([ann]) == "alert C to ann" and outages.post_for("A", [ann]) == "nothing"
}

test "an overtaken alert takes nothing from those who are deferred, for it or for a later outage" {
  var outages = with_alert_overtaken()
  outages.recover()
  expect outages.post([ann, bo], :answered([ann], [bo])) == "recovery B to ann bo"
  expect outages.post([ann, bo]) == "recovery B to bo"
  expect outages.post_for("A", [ann, bo], :answered([ann], [bo])) == "alert A to ann bo"
  for mail in ["recovery A to ann", "alert A to bo", "recovery A to bo", "nothing"] {
    expect outages.post([ann, bo]) == mail
  }
}

test "an overtaken alert's recovery mail is tried again, though someone is deferred for another" {
  var outages = during_outage()
  outages.recover()
  outages.add("B")
  _ = outages.post_for("B", [ann, bo], :answered([ann], [bo]))
  outages.recover()
  expect outages.post([ann]) == "recovery B to ann"
  expect outages.post_for("A", [ann]) == "alert A to ann"
  expect outages.post([ann], :answered([], [ann])) == "recovery A to ann"
  for mail in ["recovery A to ann", "alert B to bo", "recovery B to bo", "nothing"] {
    expect outages.post([ann]) == mail
  }
}

test "an overtaken alert's deferred recovery mail keeps no later outage's mail from anybody" {
  var outages = during_outage()
  outages.recover()
  outages.add("B")
  _ = outages.post_for("B", [ann, bo], :answered([ann], [bo]))
  outages.recover()
  expect outages.post([ann]) == "recovery B to ann"
  expect outages.post_for("A", [ann]) == "alert A to ann"
  expect outages.post([ann], :answered([], [ann])) == "recovery A to ann"
  expect outages.post_for("B", [ann], :answered([], [bo])) == "alert B to bo"
  expect outages.post_for("B", [ann]) == "alert B to bo"
  for mail in ["recovery B to bo", "recovery A to ann", "nothing"] {
    expect outages.post([ann]) == mail
  }
}

test "a later alert can go ahead of a deferred person's, but not of a recovery mail" {
  var outages = with_bo_deferred()
  outages.add("B")
  expect outages.in_line() == [outages.list[0].recovery(), outages.list[0].alert()]
  expect outages.post_for("B", [ann, bo]) == "nothing"
  expect outages.post([ann, bo], :unavailable) == "recovery A to ann"

  outages = with_bo_deferred()
  expect outages.post([ann, bo]) == "recovery A to ann"
  outages.add("B")
  expect outages.post_for("B", [ann, bo]) == "alert B to ann bo"
  expect outages.in_line() == [] and outages.overtaken == []
}

fn Story.mail_ann(edit self, id: Str = "A") {
  // At most one of these is owed.
  for kind in Kind.all { @take_letter(Mail { outage_id: id, kind }, [ann]) }
  @save()
  @send(:answered([ann], []))
  @settle()
}

test "a story counts an overtaken alert, and no crash loses it" {
  var story = Story.new("A", ann)
  story.begin(during_outage().list[0])
  story.end(Moment.epoch())
  story.begin(Outage { ..during_outage().list[0], id: "B" })
  story.mail_ann("B")
  story.save()
  story.crash()
  is_b_over = each(false, true)
  if is_b_over { story.end(Moment.epoch()) }
  for _ in 0..3 { story.mail_ann() }
  expect story.alerts == 1 and story.recoveries == Int(is_b_over)
}

// A story in which no mail was counted would keep its claims too.
test "a story counts both mails, and an alert is repeated only by a crash before its save" {
  is_saved = each(true, false)
  var story = Story.new("A", ann)
  story.begin(during_outage().list[0])
  story.mail_ann()
  if is_saved { story.save() }
  story.crash()
  story.mail_ann()
  story.end(Moment.epoch())
  story.mail_ann()
  story.crash()
  story.mail_ann()
  expect story.alerts == (if is_saved { 1 } else { 2 }) and story.recoveries == 1
}
