// The buttons that cut and mend, and the sentence that says what the shards hold.
import icons { Icon }
import ../picture/tints { Tint }
import ../picture/wording { credit }
import ../rules/mosaic { most_rounds }
import ../rules/plane { Kind }
import ../state/commands
import ../state/display { Layout }
import ../state/editor
import ../state/shown
import ../state/spinner

pub view Cutting() {
  live shard_count = editor.window.shards.size

  <section class="cutting" aria-label="Cutting">
    <p class="summary" role="status">
      if spinner.replay.running {
        if spinner.search_count == 1 {
          "Turning the blade…"
        } else {
          "Turning a blade in each of {spinner.search_count} pieces…"
        }
      } else if spinner.turning_count > 0 {
        "You have the blade. "
        <button class="link" on.click={spinner.rest()}>"Back to the cut"</button>
      } else {
        <strong>"{@shard_count} shards"</strong>
        ", each with "
        <span class="cat">{share(:cat)}</span>
        " and "
        <span class="dog">{share(:dog)}</span>
      }
    </p>
    if credit(editor.window.shards, editor.town.kept) is some(note) {
      <p class="hint credit" role="note">{note}</p>
    }
    if not shown.too_thin.is_empty() { <TooThin tints={shown.too_thin}/> }
    <div class="buttons">
      <button class="primary" disabled={not editor.can_cut} on.click={commands.cut_again()}>
        <Icon name={icons.slice}/>"Cut again"
      </button>
      <button disabled={editor.rounds == 1} on.click={commands.mend()}>"Mend"</button>
    </div>
    <div class="segmented" role="group" aria-label="Layout">
      for layout in Layout.all {
        <button aria-pressed={display.chosen == layout} on.click={commands.lay_out(layout)}>
          {layout.label}
        </button>
      }
    </div>
    if not editor.can_cut and editor.rounds < most_rounds {
      <p class="hint">
        "It takes {2 * @shard_count} dots to fill {2 * @shard_count} shards. Add some to cut again."
      </p>
    }
  </section>
}

view TooThin(tints: [Tint]) {
  <p class="hint too-thin" role="note">
    "{tints.size.with_noun("shard is", "shards are")} too thin to show here: "
    for i, tint in tints key i {
      if i > 0 {
        if i == tints.size - 1 { " and " } else { ", " }
      }
      <span class="tint" style.border-color={tint.color}>{tint.name}</span>
    }
    if tints.size == 1 { ". Apart shows it." } else { ". Apart shows them." }
  </p>
}

// Such as "3 cats" or "1 or 2 dogs". It's read off the shards, and not worked out by dividing.
fn share(kind: Kind) -> Text {
  counts = editor.window.shards.map(part => part.crowd.of_kind(kind).size).sorted()
  (fewest, most) = (counts[0], counts[counts.size - 1])
  phrase = most.with_noun(kind.singular, kind.plural)
  if fewest == most { phrase } else { "{fewest} or {phrase}" }
}
