// Puts the results into words.
import ./workflow { Workflow }

pub fn overview(flow: Workflow) -> Text {
  documents = flow.documents.size.with_noun("document", "documents")
  "The workflow has {documents} and {flow.net.steps.size.with_noun("step", "steps")}.\n"
}
