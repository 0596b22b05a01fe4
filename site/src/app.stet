import icons { Icon }
import widgets/toasts
import ./identify { Identify }

view Page() {
  <div class="app">
    <header class="masthead">
      <hgroup>
        <h1><Icon name={icons.trees}/>"Which Tree Is This"</h1>
        <p>"Give a tree its lost number back, from its girth and its neighbors."</p>
      </hgroup>
    </header>
    <main><Identify/></main>
    <toasts.ToastList/>
  </div>
}
