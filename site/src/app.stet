import widgets/shortcuts
import widgets/tabs
import widgets/toasts
import widgets/tooltips
import ./project
import ./rules/yarn { Shade, shade_count }
import ./views/centering { Centering }
import ./views/counting { Counting }
import ./views/fabric { CrochetTexture }
import ./views/painter { Painter }
import ./views/pattern { Pattern }
import ./views/pots
import ./views/preview { Preview }
import ./views/tension { Tension }
import ./views/toolbar { Toolbar }
import ./views/widths { Widths }

table Stage | label: Str {
  planning  | "Plan"
  pattern   | "Row by row"
  tension   | "Check my tension"
}

type Command = undo | redo | dip(shade: Shade)

view Page() {
  var stage = Stage.planning
  var listener = shortcuts.Listener()

  // What she typed on one stage isn't undone along with what she does on the next.
  fn go_to(next: Stage) {
    project.end_gesture()
    @stage = next
  }

  <div
    class="page"
    on.keydown={if @listener.press(event, commands()) is some(command) { run(command) }}
  >
    <header class="masthead">
      <hgroup>
        <h1>"Yarn Pooling"</h1>
        <p>"Find the blanket that's hiding in your variegated yarn."</p>
      </hgroup>
      <tabs.Tabs
        id="stages"
        class="screen-only"
        aria-label="Stages"
        items={Stage.all}
        selected={@stage}
        on.select={go_to(value)}
      >
        view label(item) { {item.label} }
      </tabs.Tabs>
      <Toolbar/>
    </header>
    <main>
      <tabs.Panel id="stages">
        match @stage {
          :planning => <Planner/>
          :pattern => <Pattern/>
          :tension => <Tension/>
        }
      </tabs.Panel>
    </main>
    <CrochetTexture/>
    <tooltips.Tooltips/>
    <toasts.ToastList/>
  </div>
}

view Planner() {
  <div class="planner">
    <Preview/>
    <Painter/>
    <Widths/>
    <Centering/>
    <Counting/>
  </div>
}

fn commands() -> List<shortcuts.Command<Command>> {
  var all: List<shortcuts.Command<Command>> = [
    shortcuts.Command { id: Command.undo, label: "Undo", keys: "mod+z" },
    shortcuts.Command { id: Command.redo, label: "Redo", keys: "mod+shift+z" },
  ]
  for shade in 0..shade_count {
    all.push(shortcuts.Command {
      id: Command.dip(shade),
      label: "Pot {shade + 1}",
      keys: "{shade + 1}",
    })
  }

  all
}

fn run(command: Command) {
  match command {
    :undo => project.go_back()
    :redo => project.go_forward()
    :dip(shade) => pots.dip(shade)
  }
}
