// Lets a test start from a journal that it has set up.
pub fn timeline_over(take journal: Journal<Int>, room: Room) -> Timeline<Int> {
  pending = Pending<Int>.new(journal.shape.cell_slots + journal.shape.areas(), room)
  marks = Marks.new(room, proof_only(Position { changes: 0 }))
  Timeline { journal, pending, marks, settled_changes: proof_only([]) }
}
