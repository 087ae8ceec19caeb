// The rail of tools beside the window.
import icons { Icon }
import ../state/address
import ../state/commands
import ../state/editor
import ../state/toolbox { Tool }

pub view Tools() {
  <div class="tools" role="group" aria-label="Tools">
    for tool in Tool.all {
      <button
        class="ghost tool-{tool.name}"
        aria-pressed={toolbox.tool == tool}
        on.click={commands.pick_up(tool)}
      >
        <Icon name={icon_of(tool)}/>{tool.label}
      </button>
    }
    <hr/>
    <button class="ghost" disabled={not editor.can_undo} on.click={editor.undo()}>
      <Icon name={icons.undo_2}/>"Undo"
    </button>
    <button class="ghost" disabled={not editor.can_redo} on.click={editor.redo()}>
      <Icon name={icons.redo_2}/>"Redo"
    </button>
    <hr/>
    <button class="ghost" on.click={address.copy_link()}><Icon name={icons.link}/>"Share"</button>
    <button class="ghost" on.click={commands.set_help(true)}>
      <Icon name={icons.circle_question_mark}/>"Help"
    </button>
  </div>
}

fn icon_of(tool: Tool) -> icons.Drawing {
  match tool {
    :move => icons.hand
    :knife => icons.pocket_knife
    :cats => icons.cat
    :dogs => icons.dog
    :erase => icons.eraser
  }
}
