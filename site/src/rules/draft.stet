// The routine that's being composed, and the changes to it that can be taken back.
import extra/undo { History }
import ./routine { Routine }

const most_undos = 1000

pub type Draft {
  pub readonly plan: Routine,
  // The plan as the last finished change left it. It only differs partway through a drag.
  settled: Routine,
  history: History<Routine> = History.new(max_steps: most_undos),
}
  // The number is written out, since README.md promises it.
  claim @history.max_steps == 1000

pub fn Draft.new(plan: Routine) -> Draft { Draft { plan, settled: plan } }

pub fn Draft.can_undo(self) -> Bool { @plan != @settled or @history.can_undo() }

pub fn Draft.change(edit self, plan: Routine) {
  @settle()
  @plan = plan
  @settle()
}

// All the moves of a slider are one change, until it's settled.
pub fn Draft.drag_to(edit self, plan: Routine) { @plan = plan }

// Finishes a change. One that ends where it began leaves nothing to take back.
pub fn Draft.settle(edit self) {
  if @plan != @settled { @history.record(replace(edit @settled, @plan)) }
}

pub fn Draft.undo(edit self) {
  @settle()
  @history.undo(edit @plan)
  @settled = @plan
}

// Whatever came before, Undo gives back the plan from before a change, or from before a drag.
pub proof fn undo_restores_the_plan(before: Draft, halfway: Routine, plan: Routine) {
  require plan != before.plan

  claim undone(changed(before, plan)).plan == before.plan
  claim undone(dragged(before, halfway, plan)).plan == before.plan
}

// These are only for that claim, which can't call a method that edits.
fn changed(take draft: Draft, plan: Routine) -> Draft {
  draft.change(plan)
  draft
}

fn dragged(take draft: Draft, halfway: Routine, plan: Routine) -> Draft {
  draft.settle()
  draft.drag_to(halfway)
  draft.drag_to(plan)
  draft.settle()
  draft
}

fn undone(take draft: Draft) -> Draft {
  draft.undo()
  draft
}
