import widgets/toasts
import widgets/tooltips
import ./views/details { Details }
import ./views/dialogs { Dialogs }
import ./views/masthead { Masthead, press_shortcut }
import ./views/outline { Outline }
import ./views/suggestions { Suggestions }
import ./views/verdict { Verdict }

view Page() {
  <div class="page" on.keydown={press_shortcut(event)}>
    <Masthead/>
    <main>
      <Verdict/>
      <div class="workbench">
        <div class="pile"><Outline/><Suggestions/></div>
        <Details/>
      </div>
    </main>
    <Dialogs/>
    <toasts.ToastList/>
    <tooltips.Tooltips/>
  </div>
}
