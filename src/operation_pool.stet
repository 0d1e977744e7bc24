// Lets the spans of one operation share one copy of its names.
//
// A page of memory holds blocks of one size. If every span had its own names, the few that a long
// trace keeps would hold on to most of their pages, which names of another length couldn't use.
import shared_state { Table, Visitor }
import ./span { Operation }

// Senders may put ids in their names, so only recent operations are remembered.
const max_operations = 1_000

pub type OperationPool { recent: Table<Operation, Operation> = Table() }
  claim every operation: Operation {
    if @recent.get(operation) is some(known) { known == operation }
  }

pub fn OperationPool.new() -> OperationPool { OperationPool {} }

pub fn OperationPool.visit(edit self, edit visitor: Visitor) { @recent.visit(edit visitor) }

// Returns the pool's copy of the operation, which is this one if it's new.
pub fn OperationPool.intern(edit self, operation: Operation) -> Operation {
  claim result == operation

  if @recent.get(operation) is some(known) { return known }
  if @recent.size() == max_operations { @recent = Table() }
  @recent.put(operation, operation)
  operation
}
