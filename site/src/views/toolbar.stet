// What can be done with the count as a whole.
import icons { Icon }
import uploads
import widgets/menus
import ../count
import ../documents

pub view Toolbar() {
  <div class="row toolbar">
    <Tool
      label="Undo"
      icon={icons.undo_2}
      disabled={not count.can_undo}
      on.click={count.step_back()}
    />
    <Tool
      label="Redo"
      icon={icons.redo_2}
      disabled={not count.can_redo}
      on.click={count.step_forward()}
    />
    <Tool label="Save to a file" icon={icons.save} on.click={documents.save_file()}/>
    <uploads.FileButton
      class="ghost icon"
      aria-label="Open a file"
      data-tip="Open a file"
      accept=".json"
      multiple={false}
      on.files={for file in value { documents.open_file(file) }}
    >
      <Icon name={icons.folder_open}/>
    </uploads.FileButton>
    <menus.Menu class="ghost">
      view label() { "New" <Icon name={icons.chevron_down}/> }
      <menus.MenuItem on.click={documents.start_blank()}>"Blank count"</menus.MenuItem>
      <menus.MenuItem on.click={documents.start_example()}>"Example count"</menus.MenuItem>
    </menus.Menu>
  </div>
}

pub view Notices() {
  if count.is_unreadable {
    <p class="notice screen-only" role="alert">
      "The count that was saved in this browser couldn't be read."
    </p>
  }
  if count.book.is_example {
    <p class="notice screen-only">
      "This is an example count. Try anything you like, or "
      <button class="link" on.click={documents.start_blank()}>"start your own"</button>
      "."
    </p>
  }
}

view Tool(label: Str, icon: icons.Drawing, ...button) {
  <button class="ghost icon" aria-label={label} data-tip={label} ...><Icon name={icon}/></button>
}
