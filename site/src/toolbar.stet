// The small buttons under the main one.
import icons { Icon }
import ./commands { Command }
import ./sound

pub view Toolbar() {
  <div class="toolbar">
    <Tool command={:undo}><Icon name={icons.undo_2}/></Tool>
    <Tool command={:redo}><Icon name={icons.redo_2}/></Tool>
    <Tool command={:start_over}><Icon name={icons.shovel}/></Tool>
    <Tool command={:peek}><Icon name={icons.lightbulb}/></Tool>
    <Tool command={:share}><Icon name={icons.link}/></Tool>
    <Tool command={:mute} aria-pressed={sound.is_muted}>
      <Icon name={if sound.is_muted { icons.volume_x } else { icons.volume_2 }}/>
    </Tool>
    <Tool command={:help}><Icon name={icons.circle_question_mark}/></Tool>
  </div>
}

view Tool(command: Command, children: view(), ...button) {
  <button
    class="ghost icon"
    aria-label={command.label}
    data-tip={command.label}
    disabled={not commands.available.has(command)}
    on.click={commands.run(command)}
    ...
  >
    children()
  </button>
}
