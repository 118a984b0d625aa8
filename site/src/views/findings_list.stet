// What needs attention, with a way to each piece that it's about.
import ../report/findings { Finding, findings_in }
import ../selection
import ../workspace

const most_tags = 3

pub view FindingsList() {
  live findings = findings_in(workspace.design.folded)

  <ul class="findings" aria-label="Findings">
    for finding in @findings key finding.topic { <FindingRow finding={finding}/> }
    if @findings.is_empty() and not workspace.design.folded.is_empty() {
      <li class="toned is-within">"Every piece is within its stated ratings."</li>
    }
  </ul>
}

view FindingRow(finding: Finding) {
  var shows_all = false

  topic = finding.topic
  shown = if @shows_all { finding.paths.size } else { min(finding.paths.size, most_tags) }

  <li class="is-{topic.concern.name}">
    <span class="pill">{topic.concern.title}</span>
    <strong>"{topic.model.kind.counted(finding.pieces)} {topic.model.name}"</strong>
    for at, path in finding.paths[..shown] key at {
      <button class="link" on.click={selection.select(path)}>
        {workspace.design.shown_tags(path)}
      </button>
    }
    if shown < finding.paths.size {
      <button class="link" on.click={@shows_all = true}>"{finding.paths.size - shown} more"</button>
    }
    <p>{topic.message}</p>
  </li>
}
