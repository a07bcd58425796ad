// The toolbar, and the settings that it changes.
import icons { Icon }
import widgets/shortcuts
import widgets/tooltips
import ./rules/bobbin { Yarn }
import ./world { Settings, Tool }

table Choice | tool: Tool     | label: Str | keys: Str | hint: Str {
  dense      | :paint(:dense) | "Dense"    | "1"       | "Draw below the bobbins, and they'll weave it in solid cloth."
  veil       | :paint(:veil)  | "Veil"     | "2"       | "Draw below the bobbins, and they'll shade it in half stitch."
  open       | :paint(:open)  | "Open"     | "3"       | "Draw below the bobbins, and they'll open it into eyelets."
  snip       | :snip          | "Snip"     | "4"       | "Tap a hanging thread, or slash through a few. Silk will take their place."
}

var choice = Choice.dense
var silk = Yarn.madder
var listener = shortcuts.Listener()

pub live settings = Settings { tool: @choice.tool, silk: @silk }

pub fn press_key(event: KeyEvent) {
  commands = Choice.all.map(id => shortcuts.Command { id, label: id.label, keys: id.keys })
  if @listener.press(event, commands) is some(chosen) { @choice = chosen }
}

pub view Toolbar() {
  <footer class="toolbar">
    <p class="hint">{@choice.hint}</p>
    <div class="plate row">
      <div class="segmented" role="group" aria-label="Tool">
        for each in Choice.all {
          <button
            aria-pressed={each == @choice}
            data-tip={each.label}
            data-tip-keys={each.keys}
            on.click={@choice = each}
          >
            if each == :snip {
              <Icon name={icons.scissors}/>
            } else {
              <span class="swatch {each.name}"></span>
            }
            {each.label}
          </button>
        }
      </div>
      if @choice == :snip { <Silks/> }
    </div>
    <tooltips.Tooltips/>
  </footer>
}

view Silks() {
  <div class="segmented" role="group" aria-label="Silk to hang in">
    for yarn in Yarn.all.filter(yarn => yarn != :linen) {
      <button
        aria-pressed={yarn == @silk}
        aria-label={yarn.label}
        data-tip={yarn.label}
        on.click={@silk = yarn}
      >
        <span class="swatch {yarn.name}"></span>
      </button>
    }
  </div>
}
