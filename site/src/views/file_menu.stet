import icons { Icon }
import uploads { FileButton }
import widgets/menus
import ../backup

pub view FileMenu() {
  <menus.Popover popup_label="Your web" class="ghost">
    view label() { "File" <Icon name={icons.chevron_down}/> }
    <div class="actions">
      <p class="muted">"Your web is kept only in this browser, so back it up now and then."</p>
      <button
        on.click={
          menus.close_popover()
          backup.download()
        }
      >
        <Icon name={icons.download}/>"Download a backup"
      </button>
      <FileButton
        accept=".json"
        multiple={false}
        on.files={
          for file in value { backup.open_file(file) }
          menus.close_popover()
        }
      >
        <Icon name={icons.folder_open}/>"Open a backup"
      </FileButton>
      <button
        on.click={
          menus.close_popover()
          backup.start_empty()
        }
      >
        <Icon name={icons.file}/>"Start an empty web"
      </button>
    </div>
  </menus.Popover>
}
