import widgets/tooltips
import ./views/details { Details }
import ./views/dialogs { Dialogs }
import ./views/masthead { Masthead, press_shortcut }
import ./views/outline { Outline }
import ./views/verdict { Verdict }

view Page() {
  <div class="page" on.keydown={press_shortcut(event)}>
    <Masthead/>
    <main>
      <Verdict/>
      <div class="workbench">
        <div class="pile"><Outline/></div>
        <Details/>
      </div>
    </main>
    <Dialogs/>
    <tooltips.Tooltips/>
  </div>
}
