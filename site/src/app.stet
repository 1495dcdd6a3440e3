import icons { Icon }
import ./views/outline { Outline }
import ./views/verdict { Verdict }

view Page() {
  <div class="page">
    <header class="masthead">
      <h1><Icon name={icons.sprout}/>"Greenhouse Relay Tree"</h1>
    </header>
    <main>
      <Verdict/>
      <div class="workbench">
        <div class="pile"><Outline/></div>
      </div>
    </main>
  </div>
}
