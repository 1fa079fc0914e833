// Collects the reasons not to trust that two files tell the whole story.
import ./problems { Problem }
import ./session { Session }
import ./transactions { Transaction }

pub fn about(client: [u8], found: Session, all: [Transaction]) -> List<Problem> {
  // If the two files end together, nothing is left over in either to show that they were cut short.
  if found.problems.is_empty() and all.last() is some(last) and last.is_open() {
    line = 1 + client.trim_end().count(byte => byte == '\n')
    return [Problem { kind: :cut_transaction, side: :client, line }]
  }

  found.problems
}
