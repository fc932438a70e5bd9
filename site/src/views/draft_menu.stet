import icons { Icon }
import uploads
import widgets/menus
import ../draft
import ../draft_files
import ../replacing
import ../rules/earlier_drafts { max_kept }
import ../rules/examples
import ../rules/unseen { looks_blank }

pub view DraftMenu() {
  <menus.Popover class="ghost" popup_label="Draft">
    view label() { "Draft" <Icon name={icons.chevron_down}/> }
    <div class="choices">
      <button
        class="ghost"
        on.click={
          menus.close_popover()
          replacing.start_blank()
        }
      >
        <Icon name={icons.file_plus}/>"Start a blank form"
      </button>
      <button
        class="ghost"
        on.click={
          menus.close_popover()
          draft_files.save()
        }
      >
        <Icon name={icons.download}/>"Save the draft as a file"
      </button>
      <uploads.FileButton
        class="ghost"
        accept=".json"
        multiple={false}
        on.files={
          for file in value { draft_files.open(file) }
          menus.close_popover()
        }
      >
        <Icon name={icons.folder_open}/>"Open a saved draft"
      </uploads.FileButton>
      <small>"Examples"</small>
      for example in examples.all key example.name {
        <button
          class="ghost"
          on.click={
            menus.close_popover()
            replacing.start_from(example, "Here’s {example.name}.")
          }
        >
          <i style.background-color={example.scheme.brand}></i>{example.name}
        </button>
      }
      <EarlierChoices/>
    </div>
  </menus.Popover>
}

view EarlierChoices() {
  if draft.are_earlier_drafts_unreadable { <small>"Your earlier drafts couldn’t be read."</small> }
  if not draft.drafts_on_offer.is_empty() { <small>"Earlier drafts (the last {max_kept})"</small> }
  for index, earlier in draft.drafts_on_offer key index {
    name = if looks_blank(earlier.name) { "a draft with no name" } else { earlier.app_name() }
    <button
      class="ghost"
      on.click={
        menus.close_popover()
        replacing.start_from(earlier, "Here’s {name}.")
      }
    >
      <i style.background-color={earlier.scheme.brand}></i><span>"Bring back {name}"</span>
    </button>
  }
}
