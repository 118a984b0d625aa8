// The count under a folded symbol, which unfolds it, or else the button that folds it again.
import ../farm/cards { Card }
import ../farm/tags { Step, first_address, tag_text }
import ../workspace

pub view FoldButton(card: Card, shown_steps: [Step]) {
  fn toggle() {
    workspace.toggle(card.group())
    Window.focus(fold_button_id(card.group()))
  }

  if card.twins.size < 2 { return }

  is_folded = card.side_by_side() > 1
  group_steps =
    shown_steps[..shown_steps.size - 1] + [Step { ..card.own_step(), numbers: card.twins }]

  <g
    id={fold_button_id(card.path)}
    class="fold"
    class.open={not is_folded}
    transform="translate(0 {if card.piece.kind is :string | :panel { 22 } else { 29 }})"
    role="button"
    tabindex="0"
    aria-label={
      if is_folded {
        "Unfold {tag_text(shown_steps)}"
      } else {
        "Fold {tag_text(shown_steps)} into {tag_text(group_steps)}"
      }
    }
    on.click={toggle()}
    on.keydown.enter={toggle()}
    on.keydown.space.prevent={toggle()}
  >
    <rect x="-20" y="-8" width="40" height="16" rx="8"/>
    <text y="3.7">
      if is_folded { "×{card.twins.size}" } else { "fold" }
    </text>
  </g>
}

// A group and its first piece have the same id, so the focus can stay put when it's toggled.
fn fold_button_id(path: [Step]) -> HtmlName {
  var id: HtmlName = "fold"
  for number in first_address(path) { id = "{id}-{number}" }
  id
}
