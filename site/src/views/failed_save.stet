// Says that an edit couldn't be saved, until that's dismissed or no longer so.
import ../state/store

pub view FailedSaveNotice() {
  if store.warns_of_failed_save {
    <div class="failed-save">
      <div class="alert danger" role="alert">
        <p>"Your changes couldn't be saved on this device."</p>
        <button class="ghost small" on.click={store.dismiss_warning()}>"Dismiss"</button>
      </div>
    </div>
  }
}
