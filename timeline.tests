// Lets a test start from a journal that it has set up.
pub fn timeline_over(take journal: Journal<Int>, room: Room) -> Timeline<Int> {
  pending = Pending<Int>.new(journal.shape.cell_slots + journal.shape.areas(), room)
  Timeline { journal, pending, marks: Marks.new(room), settled_changes: proof_only([]) }
}
