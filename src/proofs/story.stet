// Follows one outage, and one person's mails about it, from its beginning to its last mail. The
// program never runs this.
//
// Each method is something that the watch, the courier or the store does to the real `Outages`, or
// a crash. They can come in any order that their `require` lines allow, among any other outages.
part of outages

type Courier =
  | idle
  | holding(Letter, is_saved: Bool)  // whether the state has been saved since it was taken
  | sent(Letter, Delivery)

// The outages in memory or on the disk, and which parts of the story they've been told.
data Version {
  outages: Outages = Outages.new(),
  knows_outage: Bool = false,
  knows_alert: Bool = false,
}

pub type Story {
  id: Text,
  person: Address,
  memory: Version = Version {},
  disk: Version = Version {},
  courier: Courier = :idle,

  has_begun: Bool = false,
  has_ended: Bool = false,
  is_announced: Bool = false,  // The relay has accepted the alert for somebody.
  is_closed: Bool = false,     // Somebody may have the recovery mail.

  alerts: Int = 0,          // that the relay accepted for the person
  unsaved_alerts: Int = 0,  // of those, how many were followed by a crash before they were saved
  recoveries: Int = 0,      // that may have reached the person
}
  // The person gets one alert, and then at most one recovery mail.
  claim @alerts <= 1 + @unsaved_alerts
  claim 0 <= @recoveries <= 1
  claim if @recoveries > 0 { @is_closed }
  claim if @is_closed { @is_announced and @has_ended }

  // Until then the alert stays owed, and once the outage is saved, no crash loses it.
  claim @owes_alert(@memory) and @owes_alert(@disk)

  // The rest is why those stay true.
  claim @alerts == @unsaved_alerts + if @is_alert_remembered() { 1 } else { 0 }
  claim @is_sound(@memory) and @is_sound(@disk)
  claim if @disk.knows_alert { @memory.knows_alert }
  claim if not @has_begun { not @is_announced and not @memory.knows_alert }
  claim match @courier {
    :idle => true
    :holding(letter, is_saved) => @could_hold(letter) and @could_send(letter, is_saved)
    :sent(letter, delivery) => @could_hold(letter) and @could_settle(letter, delivery)
  }

pub fn Story.new(id: Str, person: Address) -> Story { Story { id, person } }

pub fn Story.begin(edit self, outage: Outage) {
  require not @memory.outages.is_ongoing()
  require outage.ended is none and outage.alerted.is_empty()
  require outage.id != @id or not @has_begun

  @memory.outages.begin(outage)
  if outage.id == @id {
    @has_begun = true
    @memory.knows_outage = true
  }
}

pub fn Story.count_attempt(edit self) { @memory.outages.count_attempt() }

pub fn Story.owe_alert(edit self, newcomers: [Address]) {
  require @memory.outages.is_ongoing()

  @memory.outages.owe_alert(newcomers)
}

pub fn Story.end(edit self, at: Moment, open_time: Duration? = none) {
  require @memory.outages.is_ongoing()

  if @memory.outages.list.last()?.id == @id { @has_ended = true }
  @memory.outages.end(at, open_time)
}

pub fn Story.drop_stuck_recovery(edit self) {
  :idle = @courier else return
  _ = @memory.outages.drop_stuck_recovery()
}

pub fn Story.take_letter(edit self, mail: Mail, on_call: People) {
  :idle = @courier else return
  if @memory.outages.take_letter(mail, on_call) is some(letter) {
    @courier = :holding(letter, false)
  }
}

pub fn Story.send(edit self, delivery: Delivery) {
  require if @courier is :holding(letter, is_saved) {
    delivery.fits(letter.to) and (letter.kind is :alert or is_saved or delivery.reached_nobody())
  }

  // No alert follows the person's recovery mail.
  claim if old @courier is :holding(letter, _)
      and letter.kind is :alert
      and letter.outage.id == @id
      and letter.to.has(@person) {
    @recoveries == 0
  }

  :holding(letter, _) = copy @courier else return
  @courier = :sent(letter, delivery)
  if letter.outage.id != @id or delivery.reached_nobody() { return }

  is_accepted = delivery is :answered(accepted, _) and accepted.has(@person)
  match letter.kind {
    :alert => {
      if delivery is :answered(_, _) { @is_announced = true }
      if is_accepted { @alerts += 1 }
    }
    :recovery => {
      @is_closed = true
      if is_accepted or (delivery is :in_doubt and letter.to.has(@person)) { @recoveries += 1 }
    }
  }
}

pub fn Story.settle(edit self) {
  :sent(letter, delivery) = copy @courier else return
  @memory.knows_alert = @is_alert_remembered()
  _ = @memory.outages.settle(letter, delivery)
  prove @entries(@memory) <= (if @has_begun { 1 } else { 0 })

  // If its alert got through, the outage is now first, or gone.
  prove if letter.kind is :alert and letter.outage.id == @id and delivery.reached_somebody() {
    (every outage in @memory.outages.overtaken { outage.id != @id })
      and every index, outage in @memory.outages.list { index == 0 or outage.id != @id }
  }

  prove @is_true_of_all(@memory.outages.overtaken, @memory)
  prove @is_true_of_all(@memory.outages.list, @memory)
  @courier = :idle
}

pub fn Story.drop_unsaved_recovery(edit self) {
  require if @courier is :holding(letter, _) { letter.kind is :recovery }

  :holding(letter, _) = copy @courier else return
  @memory.outages.drop_unsaved_recovery(letter)
  @courier = :idle
}

pub fn Story.save(edit self) {
  @disk = @memory
  if copy @courier is :holding(letter, _) { @courier = :holding(letter, true) }
}

pub fn Story.crash(edit self) {
  if @is_alert_remembered() and not @disk.knows_alert { @unsaved_alerts += 1 }
  @memory = @disk
  @courier = :idle
}

// Whether the running program has learned that the relay accepted the person's alert.
fn Story.is_alert_remembered(self) -> Bool {
  @memory.knows_alert
    or (@courier is :sent(letter, :answered(accepted, _))
      and letter.kind is :alert
      and letter.outage.id == @id
      and accepted.has(@person))
}

spec fn Story.entries(self, version: Version) -> Int { version.outages.entries(@id) }

spec fn Story.owes_alert(self, version: Version) -> Bool {
  if version.knows_outage and not @is_announced {
    (any outage in version.outages.list { outage.id == @id and outage.alerted.size == 0 })
      or any outage in version.outages.overtaken { outage.id == @id }
  }
}

spec fn Story.is_sound(self, version: Version) -> Bool {
  @entries(version) <= (if @has_begun { 1 } else { 0 })
    and @is_true_of_all(version.outages.list, version)
    and @is_true_of_all(version.outages.overtaken, version)
}

spec fn Story.is_true_of_all(self, outages: [Outage], version: Version) -> Bool {
  every outage in outages {
    if outage.id == @id { @is_true_of(outage, version) and @spares_person(outage) }
  }
}

spec fn Story.is_true_of(self, outage: Outage, version: Version) -> Bool {
  (if outage.alerted.size > 0 { @is_announced })
    and (if outage.ended is not none { @has_ended })
    and (if version.knows_alert { outage.alerted.has(@person) })
    and (if @is_closed { outage.alerted.size > 0 and outage.ended is not none })
}

// Whether the outage's next mails would leave the person out, if they may have had its recovery
// mail.
spec fn Story.spares_person(self, outage: Outage) -> Bool {
  if @recoveries > 0 {
    outage.recovery_owed_to is :only(owed) and not owed.has(@person) and not @awaits_alert(outage)
  }
}

spec fn Story.awaits_alert(self, outage: Outage) -> Bool {
  outage.alert_owed_to.has(@person) and not outage.alerted.has(@person)
}

spec fn Story.could_hold(self, letter: Letter) -> Bool {
  match letter.kind {
    :alert => if letter.outage.id == @id {
      @entries(@memory) == 1
        and if @memory.knows_alert or @recoveries > 0 { not letter.to.has(@person) }
    }
    :recovery => if letter.outage.id == @id {
      @has_begun
        and @entries(@memory) == 0
        and @is_true_of(letter.outage, @memory)
        and letter.outage.alerted.size > 0
        and letter.outage.ended is not none
        and (if letter.to.has(@person) or @recoveries > 0 { not @awaits_alert(letter.outage) })
    }
  }
}

spec fn Story.could_send(self, letter: Letter, is_saved: Bool) -> Bool {
  if letter.kind is :recovery and letter.outage.id == @id {
    @spares_person(letter.outage)
      and (if @recoveries > 0 { not letter.to.has(@person) })
      and (if is_saved { @entries(@disk) == 0 })
  }
}

spec fn Story.could_settle(self, letter: Letter, delivery: Delivery) -> Bool {
  if letter.outage.id == @id {
    (if letter.kind is :recovery and delivery.reached_nobody() { @spares_person(letter.outage) })
      and if delivery is :answered(accepted, deferred) {
        (if accepted.size > 0 { @is_announced })
          and (if @recoveries > 0 { not deferred.has(@person) })
      }
  }
}
