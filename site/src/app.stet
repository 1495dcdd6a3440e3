import widgets/dialog
import widgets/toasts
import widgets/tooltips
import ./garden
import ./views/date_notice { DateNotice }
import ./views/details { Details }
import ./views/dialogs { Dialogs }
import ./views/masthead { Masthead, press_shortcut }
import ./views/outline { Outline }
import ./views/suggestions { Suggestions }
import ./views/verdict { Verdict }
import ./views/welcome { EmptyGarden }

view Page() {
  <div class="page" on.keydown={press_shortcut(event)}>
    <Masthead/>
    <main>
      <DateNotice/>
      if garden.network.sensors.is_empty() {
        <EmptyGarden/>
      } else {
        <Verdict/>
        <div class="workbench">
          <div class="pile"><Outline/><Suggestions/></div>
          <Details/>
        </div>
      }
    </main>
    <Dialogs/>
    <dialog.ConfirmDialog/>
    <toasts.ToastList/>
    <tooltips.Tooltips/>
  </div>
}
