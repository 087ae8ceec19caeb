// The card that follows one blade: what's on each side of it, and how that changes as it turns.
import icons { Icon }
import ../picture/tally { tally }
import ../picture/tints { tint_on }
import ../picture/wording { dealing, faults }
import ../rules/plane { Crowd, Cut, Kind, Side }
import ../rules/shard { Split }
import ../state/commands
import ../state/editor
import ../state/knife
import ../state/spinner
import ./chart { TiltChart }

pub view Balance() {
  live split = spinner.watched_split

  <section class="balance" class.trying={knife.is_out} aria-label="The blade">
    <header>
      <h2>"The blade"</h2>
      if editor.rounds > 1 { <PiecePicker/> }
      if not knife.is_out and not @split.is_kept {
        <button class="ghost small end" on.click={spinner.replay()}>
          <Icon name={icons.rotate_cw}/>"Replay"
        </button>
      }
    </header>
    if knife.is_out { <Trial split={@split}/> } else { <Search split={@split}/> }
    if editor.town.kept.has(spinner.watched_slot) { <OwnCut is_used={@split.is_kept}/> }
  </section>
}

view Search(split: Split) {
  live blade = spinner.blades[spinner.watched]

  <Scales split={split} cut={@blade?.cut else split.cut}/>
  <p class="verdict">
    if @blade?.heavy_side is some(side) {
      "The cats are halved, but {tint_on(split, side).name} has too many dogs."
    } else if @blade is not none {
      "This angle halves both."
    } else {
      {outcome(split)}
    }
  </p>
  if not split.is_kept {
    <TiltChart split={split}/>
    <p class="hint">
      "Drag along the chart to turn the blade. It always halves the cats. Half a turn swaps its sides, so somewhere between, the dogs have to balance too."
    </p>
  }
}

view Trial(split: Split) {
  live cut: Cut? = if knife.line is some(line) {
    line.cut()
  } else if split.is_kept {
    split.cut
  } else {
    none
  }

  if @cut is some(cut) { <Scales split={split} cut={cut}/> }
  <p class="verdict trial" aria-live="polite">
    if knife.is_fair {
      "That's fair. It halves both."
    } else if knife.line is some(line) {
      "Not fair: {faults(line, split)}."
    } else if split.is_kept {
      {outcome(split)}
    } else {
      {challenge(split.piece.crowd)}
    }
  </p>
  <div class="buttons">
    <button class="primary" disabled={not knife.is_fair} on.click={knife.keep()}>
      "Keep this cut"
    </button>
    <button on.click={commands.show_me()}>"Show me"</button>
  </div>
}

fn outcome(split: Split) -> Text {
  deal = dealing(split) else return "Both are halved, with nobody on the line."
  "Both are halved. On the line, {deal}."
}

fn challenge(crowd: Crowd) -> Text {
  counts = Kind.all.map(kind => crowd.of_kind(kind).size.with_noun(kind.singular, kind.plural))
  "This piece has {counts.join(" and ")}. Drag a line across it that halves both."
}

view Scales(split: Split, cut: Cut) {
  <div class="sides">
    for side in Side.all {
      tint = tint_on(split, side)
      <span style.border-color={tint.color}>{tint.name}</span>
    }
  </div>
  for kind in Kind.all { <Scale split={split} cut={cut} kind={kind}/> }
}

view OwnCut(is_used: Bool) {
  <div class="own-cut">
    <p class="hint">
      if is_used { "This piece has your cut." } else { "Your cut isn't fair for these dots." }
    </p>
    <button class="small" on.click={commands.forget_cut()}>"Forget my cut"</button>
  </div>
}

view PiecePicker() {
  <div class="picker">
    <button class="ghost icon small" aria-label="Previous piece" on.click={spinner.watch_next(-1)}>
      <Icon name={icons.chevron_left}/>
    </button>
    <span>"piece {spinner.watched + 1} of {editor.window.splits.size}"</span>
    <button class="ghost icon small" aria-label="Next piece" on.click={spinner.watch_next(1)}>
      <Icon name={icons.chevron_right}/>
    </button>
  </div>
}

// A bar that's divided as the cut divides one kind, with a tick at its middle.
view Scale(split: Split, cut: Cut, kind: Kind) {
  live counts = tally(cut, split.piece.crowd.of_kind(kind))

  <div class="scale {kind.name}">
    <span class="count {kind.name}">{@counts.behind.with_noun(kind.singular, kind.plural)}</span>
    <div class="bar">
      <div
        style.flex-grow="{@counts.behind}"
        style.background-color={tint_on(split, :behind).color}
      ></div>
      if @counts.on_line > 0 {
        <div class="on-line" style.flex-grow="{@counts.on_line}">
          "{@counts.on_line}" <span class="sr-only">" on the line"</span>
        </div>
      }
      <div
        style.flex-grow="{@counts.ahead}"
        style.background-color={tint_on(split, :ahead).color}
      ></div>
    </div>
    <span class="count {kind.name}">{@counts.ahead.with_noun(kind.singular, kind.plural)}</span>
  </div>
}
