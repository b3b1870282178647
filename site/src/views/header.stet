// The bar along the top.
import icons { Icon }
import uploads
import widgets/menus
import ../rules/examples { Example }
import ../rules/plan { Plan }
import ../state/commands
import ../state/files
import ../state/saved
import ./advice { Advice }
import ./buttons { IconButton }
import ./help { Help }
import ./unread_plans { UnreadPlans }

pub view Header() {
  var shows_help = false

  <header class="top">
    <h1><Icon name={icons.drone}/>"Spray Pass Timeline"</h1>
    <Advice/>
    <NewMenu/>
    <uploads.FileButton
      class="ghost"
      accept=".json,application/json"
      multiple={false}
      on.files={for file in value { files.open(file) }}
    >
      <Icon name={icons.folder_open}/>"Open"
    </uploads.FileButton>
    <button class="ghost" on.click={files.save()}><Icon name={icons.download}/>"Save"</button>
    <IconButton
      icon={icons.undo_2}
      label="Undo"
      disabled={not commands.can_undo}
      on.click={commands.run(:undo)}
    />
    <IconButton
      icon={icons.redo_2}
      label="Redo"
      disabled={not saved.can_redo}
      on.click={commands.run(:redo)}
    />
    <IconButton
      icon={icons.circle_question_mark}
      label="How it works"
      on.click={@shows_help = true}
    />
    <UnreadPlans/>
    if @shows_help { <Help on.close={@shows_help = false}/> }
  </header>
}

view NewMenu() {
  <menus.Menu class="ghost">
    view label() { <Icon name={icons.file_plus}/>"New" }
    <menus.MenuItem on.click={files.start_from(Plan.blank())}>"Empty map"</menus.MenuItem>
    for example in Example.all {
      <menus.MenuItem on.click={files.start_from(example.plan())}>{example.label}</menus.MenuItem>
    }
  </menus.Menu>
}
