// The `log` page: every moment so far, with all that was thought and said about it.
import ./entries { moment_line }
import ./limits
import ./memory { Memory }
import ./mind { Mind }
import ./page { Page }

// Says when she outgrew the limit on this moment, if she has.
fn outgrowing(edit page: Page, mind: Mind, memory: Memory) {
  for at, later in mind.memories {
    if later.leg.situation != memory.leg.situation { continue }
    if limits.outgrown(mind.memories, at)?.moment == memory.id {
      page.line("        she outgrew that limit at {later.id}")
    }
  }
}

pub fn show(edit page: Page, mind: Mind) {
  page.heading("The logbook")
  if mind.memories.is_empty() { return page.paragraph("Its pages are blank.") }
  for memory in mind.memories {
    if memory.id.number == 1 { page.gap() }
    moment_line(edit page, memory)
    page.hang("        ", entries.first_thought(memory))
    for statement in entries.statements(memory) { page.hang("        ", statement.history()) }
    if memory.limit is not none { outgrowing(edit page, mind, memory) }
  }
}
