// Gathers what needs attention, saying each thing once however many pieces it's true of.
import ../electrical/checks { Verdict }
import ../electrical/figures { Model }
import ../electrical/loads { model_of }
import ../farm/tags { Step }
import ./items { Item }
import ./wording { explain_caution, explain_check }

pub table Concern | title: Str {
  overloaded      | "Overloaded"
  caution         | "Caution"
  unchecked       | "Unchecked"
}

pub data Topic { concern: Concern, model: Model, message: Text }

pub data Finding { topic: Topic, pieces: Int = 0, paths: List<List<Step>> = [] }

// The most serious come first, and among those the nearest to the panels, where a fault begins.
pub fn findings_in(items: [Item]) -> List<Finding> {
  var findings = Map<Topic, Finding>()
  for item in items {
    for topic in topics_of(item) {
      edit finding = findings.get_or_insert(topic, Finding { topic: copy topic })
      finding.pieces += item.card.copies()
      finding.paths.push(copy item.card.path)
    }
  }

  findings.values().sorted_by(it => (Int(it.topic.concern), -Int(it.topic.model.kind)))
}

pub fn topics_of(item: Item) -> List<Topic> {
  model = model_of(item.card.piece)
  topics = [
    Topic { concern: :overloaded, model, message: explain(item, :overloaded) },
    Topic { concern: :caution, model, message: item.cautions.map(explain_caution).join(" ") },
    Topic { concern: :unchecked, model, message: explain(item, :unchecked) },
  ]
  topics.filter(topic => not topic.message.is_empty())
}

fn explain(item: Item, verdict: Verdict) -> Text {
  item.checks.filter(check => check.verdict() == verdict).map(explain_check).join(" ")
}
