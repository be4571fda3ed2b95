// The composer's draft, which outlasts its dialog and is saved in the browser. Every tab has the
// same plan, and Undo takes back another tab's change like any other.
import storage
import ./rules/composing
import ./rules/draft { Draft }
import ./rules/notation
import ./rules/routine { Routine }

live saved = storage.slot("draft", "")
live saved_plan = notation.parse(@saved.value) else composing.first_draft()
var current = Draft(@saved_plan)

pub live plan = @current.plan
pub live can_undo = @current.can_undo()

task save {
  restart on @plan

  if @plan != @saved_plan { @saved.set(notation.write(@plan)) }
}

task follow_other_tabs {
  restart on @saved_plan

  if @plan != @saved_plan { @current.change(@saved_plan) }
}

pub fn change(changed: Routine) { @current.change(changed) }
pub fn drag_to(dragged: Routine) { @current.drag_to(dragged) }
pub fn settle() { @current.settle() }
pub fn undo() { @current.undo() }
