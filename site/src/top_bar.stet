import icons { Icon }
import uploads { FileButton }
import widgets/menus { Menu, MenuItem }
import ./draft
import ./switching

pub view TopBar() {
  <header class="top-bar">
    <h1><img src="/logo.svg" alt=""/>"Forms That Come Apart"</h1>
    <button
      class="ghost icon"
      aria-label="Undo"
      data-tip="Undo"
      disabled={not draft.can_undo}
      on.click={draft.undo_change()}
    >
      <Icon name={icons.undo_2}/>
    </button>
    <button
      class="ghost icon"
      aria-label="Redo"
      data-tip="Redo"
      disabled={not draft.can_redo}
      on.click={draft.redo_change()}
    >
      <Icon name={icons.redo_2}/>
    </button>
    <FileButton
      class="ghost icon"
      aria-label="Open a survey file"
      data-tip="Open a survey file"
      accept=".json"
      multiple={false}
      on.files={for file in value { switching.open_file(file) }}
    >
      <Icon name={icons.folder_open}/>
    </FileButton>
    <Menu>
      view label() { "Survey" <Icon name={icons.chevron_down}/> }
      <MenuItem on.click={switching.save_file()}>"Save to a file"</MenuItem>
      <MenuItem on.click={switching.start_afresh()}>"Start a new survey"</MenuItem>
      <MenuItem on.click={switching.show_example()}>"Show the example"</MenuItem>
    </Menu>
  </header>
}
