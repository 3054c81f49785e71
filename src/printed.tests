// Helpers for the tests that read the papers.
import ./handout { Handout }
import ./papers
import ./plan { Plan }
import ./recorder
import ./revision { Revision }

// The text of each paper and of the record, by its file's name.
pub fn papers_by_name(plan: Plan, revision: Revision? = none) -> Map<Text, Text> {
  handout = Handout(plan, revision)
  files = papers.for_plan(plan, handout) + [recorder.paper(plan, handout, revision)]
  Map.of(files, paper => (paper.name, paper.text))
}

// The part of a staff paper that starts with these words, up to the next blank line.
pub fn section(paper: Str, start: Str) -> Text {
  found = paper.split_text("\n\n").first_where(part => part.starts_with(start))
  (found else panic("no section starts with {start}")).trim()
}
