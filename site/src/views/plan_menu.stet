// Keeps the plan in a file, opens one, or goes back to the example.
import browser
import icons { Icon }
import json
import uploads
import widgets/menus
import widgets/toasts
import ../rules/plan { Plan, example }
import ../state/saved
import ./setup_dialog { SetupDialog }

// A season takes about 25 KB, so anything much larger is some other file.
const max_file_size = 1_000_000

pub view PlanMenu() {
  var is_opening = false

  <menus.Menu aria-label="More" class="ghost icon">
    view label() { <Icon name={icons.ellipsis}/> }
    <menus.MenuItem
      on.click={Files.download(File([json.encode(saved.plan)], "battery-hours.json"))}
    >
      "Save to a file"
    </menus.MenuItem>
    <menus.MenuItem on.click={@is_opening = true}>"Open a file…"</menus.MenuItem>
    <menus.MenuItem on.click={replace_plan(example(), "This is the example again.")}>
      "Start again from the example"
    </menus.MenuItem>
  </menus.Menu>
  if @is_opening {
    <SetupDialog title="Open a file" on.close={@is_opening = false}>
      <OpenFile on.done={@is_opening = false}/>
    </SetupDialog>
  }
}

view OpenFile(on.done) {
  var is_refused = false

  action open(file: File) {
    restart if running

    if await read_plan(file) is some(plan) {
      replace_plan(plan, "The file is open.")
      await on.done()
    } else {
      @is_refused = true
    }
  }

  <uploads.DropZone class="empty" on.files={for file in value { open(file) }}>
    <p>"Drop a saved plan here, or choose its file."</p>
    <uploads.FileButton accept=".json" on.files={for file in value { open(file) }}>
      "Choose a file"
    </uploads.FileButton>
  </uploads.DropZone>
  if @is_refused {
    <p class="alert danger" role="alert">
      "That isn’t a plan from this page, so nothing was changed."
    </p>
  }
}

fn read_plan(file: File) -> Plan? {
  if Files.size(file) > max_file_size { return none }
  json.try_decode<Plan>(try await Files.read_text(file))
}

fn replace_plan(next: Plan, news: Str) {
  if next == saved.plan { return toasts.show(news) }
  saved.change(plan => plan = next)
  toasts.show("{news} Undo brings back what you had.")
}
