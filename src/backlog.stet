// Holds the error messages that were taken from a stage's pipe at a cut or a stall, until that
// stage's watcher gets to them.
import ./journal

pub shared port Backlog = Unheard { set_aside, take_set_aside, mark_stall, take_before_stall }

// Both go by stage.
pub type Unheard {
  before_cut: Map<Int, List<u8>> = Map(),
  before_stall: Map<Int, List<u8>> = Map(),
}

pub fn Unheard.new() -> Unheard { Unheard {} }

// Keeps messages from before the stage's cut.
pub fn Unheard.set_aside(edit self, stage: Int, take messages: List<u8>) {
  @before_cut.get_or_insert(stage, []).append(messages)
  journal.changed.wake_all()
}

pub fn Unheard.take_set_aside(edit self, stage: Int) -> List<u8>? { @before_cut.swap_remove(stage) }

// Ends the stage's messages from before the stall with those that are set aside, and then `unread`.
pub fn Unheard.mark_stall(edit self, stage: Int, unread: [u8]) {
  @before_stall[stage] = concat([@take_set_aside(stage) else [], unread])
  journal.changed.wake_all()
}

// Returns none unless the stage has been marked since the last call.
pub fn Unheard.take_before_stall(edit self, stage: Int) -> List<u8>? {
  @before_stall.swap_remove(stage)
}
