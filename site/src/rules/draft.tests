import ./composing

// With only three plans, a change often changes nothing, and a drag often ends where it began.
type Length = Int where 150 <= it <= 152
type Move = change(Length) | drag(List<Length>) | undo

fn with_cord(cord: Int) -> Routine { Routine { ..composing.first_draft(), cord } }

test "a draft agrees with a plain list of its versions" (moves: List<Move>) {
  var draft = Draft(with_cord(150)), versions: List<Int> = [150]
  for move in moves {
    before = versions[versions.size - 1]
    match move {
      :change(cord) => {
        draft.change(with_cord(cord))
        if cord != before { versions.push(cord) }
      }
      :drag(cords) => {
        for cord in cords { draft.drag_to(with_cord(cord)) }
        draft.settle()
        if cords.last() is some(cord) and cord != before { versions.push(cord) }
      }
      :undo => {
        draft.undo()
        if versions.size > 1 { _ = versions.pop() }
      }
    }

    expect draft.plan == with_cord(versions[versions.size - 1])
    expect draft.can_undo() == (versions.size > 1)
  }
}

test "a drag that was never settled is still a change of its own" {
  var draft = Draft(with_cord(190))
  for cord in [180, 170] { draft.drag_to(with_cord(cord)) }
  expect draft.can_undo()
  draft.change(with_cord(140))
  draft.drag_to(with_cord(130))
  for cord in [140, 170, 190] {
    draft.undo()
    expect draft.plan == with_cord(cord)
  }

  expect not draft.can_undo()
}

test "eighty changes can all be taken back" {
  var draft = Draft(with_cord(120))
  for cord in 121..=200 { draft.change(with_cord(cord)) }
  for cord in reverse 120..200 {
    draft.undo()
    expect draft.plan == with_cord(cord)
  }
}

test "of 1,001 changes, only the last 1,000 can be taken back" {
  var draft = Draft(composing.first_draft()), undone_changes = 0
  for change in 0..1001 {
    draft.change(with_cord(if change % 2 == 0 { 150 } else { 160 }))
  }

  while draft.can_undo() {
    draft.undo()
    undone_changes += 1
  }

  expect undone_changes == 1000 and draft.plan == with_cord(150)
}
