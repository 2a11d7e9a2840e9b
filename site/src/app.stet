import icons { Icon }
import widgets/tooltips { Tooltips }
import ./chooser { Chooser }
import ./commands { handle_key }
import ./panel { Panel }
import ./stage { Stage }

var is_choosing = false

view Page() {
  <main class="camp dark" on.keydown={handle_key(event)}>
    <header>
      <h1>"Let the Fire Settle"</h1>
      <Tool label="Choose a fire" icon={icons.layout_grid} on.press={@is_choosing = true}/>
    </header>
    <Stage/>
    <Panel/>
    if @is_choosing { <Chooser on.close={@is_choosing = false}/> }
    <Tooltips/>
  </main>
}

view Tool(label: Str, icon: icons.Drawing, on.press) {
  <button class="ghost icon" aria-label={label} data-tip={label} on.click={on.press()}>
    <Icon name={icon}/>
  </button>
}
