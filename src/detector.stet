// Decides when an outage begins and ends. It takes a run of heartbeats to change its mind either
// way, so a flapping session stays in one outage.
pub type Beat =
  | good
  | missed
  | excused  // It was missed, but fell due while the feed was closed.

pub type RunLength = Int where it >= 1

pub data Thresholds { down_after: RunLength, up_after: RunLength }

// Each case has the time at which the first heartbeat of the deciding run was due.
pub type Change = went_down(since: Moment) | came_up(since: Moment)

pub type Detector {
  pub readonly thresholds: Thresholds,
  pub readonly is_down: Bool,

  // How many of the latest heartbeats disagree with `is_down`, and when the first of them was due.
  run: Int = 0,
  run_began: Moment = Moment.epoch(),

  pub readonly history: ProofOnly<List<Beat>> = proof_only([]),
}
  claim 0 <= @run < if @is_down { @thresholds.up_after } else { @thresholds.down_after }
  claim ends_with_run(@history, contrary_beat(@is_down), @run)
  claim @run == @history.size or @history[@history.size - @run - 1] != contrary_beat(@is_down)

spec fn contrary_beat(is_down: Bool) -> Beat {
  if is_down { :good } else { :missed }
}

// Whether the last `count` heartbeats were all like `beat`.
spec fn ends_with_run(history: [Beat], beat: Beat, count: Int) -> Bool {
  0 <= count <= history.size
    and every i in history.size - count..history.size { history[i] == beat }
}

pub fn Detector.new(thresholds: Thresholds, is_down: Bool) -> Detector {
  claim result.thresholds == thresholds and result.is_down == is_down and result.history == []

  Detector { thresholds, is_down }
}

pub fn Detector.record(edit self, beat: Beat, due: Moment) -> Change? {
  claim @history == old @history + [beat] and @thresholds == old @thresholds

  // An outage begins exactly when enough heartbeats in a row were missed, and ends likewise.
  claim (result is some(:went_down(_)))
    == (not old @is_down and ends_with_run(@history, :missed, @thresholds.down_after))
  claim (result is some(:came_up(_)))
    == (old @is_down and ends_with_run(@history, :good, @thresholds.up_after))

  // No change goes unreported, so two alerts always have a recovery between them.
  claim (result is none) == (@is_down == old @is_down)

  // Nobody is woken by a heartbeat that arrived, or reassured by one that didn't.
  claim if beat == :good { result is not some(:went_down(_)) }
  claim if beat == :missed { result is not some(:came_up(_)) }

  // A feed that's closed neither wakes nor reassures anybody by its silence.
  claim if beat == :excused { result is none }

  @history = proof_only(@history + [beat])
  if beat != (if @is_down { Beat.good } else { Beat.missed }) {
    @run = 0
    return none
  }

  if @run == 0 { @run_began = due }
  @run += 1
  needed = if @is_down { @thresholds.up_after } else { @thresholds.down_after }
  if @run < needed { return none }

  @run = 0
  @is_down = not @is_down
  if @is_down { :went_down(@run_began) } else { :came_up(@run_began) }
}
