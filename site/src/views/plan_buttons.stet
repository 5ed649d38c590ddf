// The buttons that start, open and save a whole plan.
import uploads
import widgets/menus { Menu, MenuItem }
import ../rules/examples
import ../state/files

pub view PlanButtons() {
  <Menu class="ghost">
    view label() { "New" }
    <MenuItem on.click={files.start_from(examples.blank())}>"Empty computer"</MenuItem>
    <MenuItem on.click={files.start_from(examples.fly_by_wire())}>"Example: fly-by-wire"</MenuItem>
    <MenuItem on.click={files.start_from(examples.hidden_faults())}>
      "Example: hidden faults"
    </MenuItem>
  </Menu>
  <uploads.FileButton
    class="ghost"
    accept=".json"
    multiple={false}
    on.files={for file in value { files.open_file(file) }}
  >
    "Open"
  </uploads.FileButton>
  <button class="ghost" data-tip="Download this plan, to open later" on.click={files.save_plan()}>
    "Save"
  </button>
}
