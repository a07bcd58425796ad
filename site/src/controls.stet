// The toolbar, and the settings that it changes.
import icons { Icon }
import widgets/shortcuts
import widgets/tooltips
import ./frame { Frame, Framing }
import ./keeping
import ./rules/bobbin { Yarn }
import ./world { Pace, Settings, Tool }

table Choice | tool: Tool     | label: Str | keys: Str | hint: Str {
  dense      | :paint(:dense) | "Dense"    | "1"       | "Draw below the bobbins, and they'll weave it in solid cloth."
  veil       | :paint(:veil)  | "Veil"     | "2"       | "Draw below the bobbins, and they'll shade it in half stitch."
  open       | :paint(:open)  | "Open"     | "3"       | "Draw below the bobbins, and they'll open it into eyelets."
  snip       | :snip          | "Snip"     | "4"       | "Tap a hanging thread, or slash through a few. Silk will take their place."
  keep       | :keep          | "Keep"     | "5"       | "Drag a frame round some finished lace, or tap two corners."
}

var choice = Choice.dense
var silk = Yarn.madder

var pace: Pace = if Window.matches_media("(prefers-reduced-motion: reduce)") {
  :paused
} else {
  :steady
}

var has_friezes = true
var listener = shortcuts.Listener()

pub live settings = Settings {
  tool: @choice.tool,
  silk: @silk,
  pace: @pace,
  has_friezes: @has_friezes,
  is_in_album: keeping.is_open,
}

type Command = choose(Choice) | toggle_pace(Pace) | toggle_friezes

const commands = Choice.all.map(each => shortcuts.Command {
  id: Command.choose(each),
  label: each.label,
  keys: each.keys,
})
  + [
    shortcuts.Command { id: Command.toggle_pace(:paused), label: "Pause", keys: "p" },
    shortcuts.Command { id: Command.toggle_pace(:hurried), label: "Hurry", keys: "h" },
    shortcuts.Command { id: Command.toggle_friezes, label: "Friezes", keys: "f" },
  ]

fn run(command: Command) {
  match command {
    :choose(chosen) => @choice = chosen
    :toggle_pace(chosen) => @pace = if @pace == chosen { :steady } else { chosen }
    :toggle_friezes => @has_friezes = not @has_friezes
  }
}

pub fn press_key(event: KeyEvent) {
  if @listener.press(event, commands) is some(command) { run(command) }
}

pub view Toolbar(
  sees_edge: Bool,
  can_undo: Bool,
  framing: Framing,
  is_keeping: Bool,
  on.go_to_edge,
  on.undo,
  on.keep,
  on.cancel,
) {
  <footer class="toolbar" class.crowded={not sees_edge and framing.frame is not none}>
    if not sees_edge {
      <button class="back" class.primary={framing.frame is none} on.click={on.go_to_edge()}>
        "Back to the bobbins"
      </button>
    }
    if framing.frame is some(frame) {
      <FrameBar
        frame={frame}
        has_one_corner={framing.first_tap is not none}
        is_keeping={is_keeping}
        on.keep={on.keep()}
        on.cancel={on.cancel()}
      />
    } else if sees_edge {
      <p class="hint">{@choice.hint}</p>
    }
    <div class="tools plate row">
      <Tools/>
      if @choice == :snip { <Silks/> }
      <div class="segmented" role="group" aria-label="The work">
        <Toggle command={:toggle_friezes} is_on={@has_friezes}>
          <Icon name={icons.flower}/>"Friezes"
        </Toggle>
        <Toggle command={:toggle_pace(:paused)} is_on={@pace == :paused}>
          <Icon name={icons.pause}/>
        </Toggle>
        <Toggle command={:toggle_pace(:hurried)} is_on={@pace == :hurried}>
          <Icon name={icons.fast_forward}/>
        </Toggle>
      </div>
      if can_undo {
        <button class="undo" data-tip="Undo snip" data-tip-keys="Ctrl+Z" on.click={on.undo()}>
          <Icon name={icons.undo_2}/>"Undo snip"
        </button>
      }
    </div>
    <button class="to-album" on.click={keeping.open_album()}>
      <Icon name={icons.book_open}/>"Album"
    </button>
    <tooltips.Tooltips/>
  </footer>
}

view FrameBar(frame: Frame, has_one_corner: Bool, is_keeping: Bool, on.keep, on.cancel) {
  <section class="framing plate row" aria-label="The frame">
    <p role="status">
      <strong>{frame.size_text()}</strong>
      if has_one_corner {
        <small>"Tap the other corner."</small>
      } else if not frame.can_be_kept() {
        <small>"It needs 20 each way."</small>
      }
    </p>
    <button
      class="primary"
      disabled={not frame.can_be_kept()}
      aria-busy={is_keeping}
      on.click={on.keep()}
    >
      "Keep this piece"
    </button>
    <button class="ghost" on.click={on.cancel()}>"Cancel"</button>
  </section>
}

view Tools() {
  <div class="segmented" role="group" aria-label="Tool">
    for each in Choice.all {
      <Toggle command={:choose(each)} is_on={each == @choice}>
        match each.tool {
          :paint(_) => <span class="swatch {each.name}"></span>
          :snip => <Icon name={icons.scissors}/>
          :keep => <Icon name={icons.crop}/>
        }
        {each.label}
      </Toggle>
    }
  </div>
}

view Toggle(command: Command, is_on: Bool, children: view()) {
  listed = commands.first_where(each => each.id == command) else return

  <button
    aria-pressed={is_on}
    aria-label={listed.label}
    data-tip={listed.label}
    data-tip-keys={listed.keys}
    on.click={run(command)}
  >
    children()
  </button>
}

view Silks() {
  <div class="segmented" role="group" aria-label="Silk to hang in">
    for yarn in Yarn.all.filter(yarn => yarn != :linen) {
      <button
        aria-pressed={yarn == @silk}
        aria-label={yarn.label}
        data-tip={yarn.label}
        on.click={@silk = yarn}
      >
        <span class="swatch {yarn.name}"></span>
      </button>
    }
  </div>
}
