import icons { Icon }
import ./views/verdict { Verdict }

view Page() {
  <div class="page">
    <header class="masthead">
      <h1><Icon name={icons.sprout}/>"Greenhouse Relay Tree"</h1>
    </header>
    <main>
      <Verdict/>
    </main>
  </div>
}
