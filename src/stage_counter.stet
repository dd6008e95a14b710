// Numbers the loom's stages, so that the turn clock can count each one's seconds from its start.
import shared_state { Tx }
import tasks
import ./loom { Loom, Stage }

pub const stage_begun = tasks.Notify.new()

pub type StageCounter { stage: Stage, pub readonly number: Size = 0 }

pub fn StageCounter.new() -> StageCounter { StageCounter { stage: Loom.new().stage() } }

// A new stage gets a new number, which restarts the turn clock.
pub fn StageCounter.advance_to(edit self, edit tx: Tx, stage: Stage) {
  if stage == @stage { return }
  @stage = stage
  @number += 1
  tx.wake_all(stage_begun)
}
