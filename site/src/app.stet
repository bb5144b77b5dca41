import site
import ./views/board { Board }

const config = site.Config { base: "./" }

view Page() {
  <div class="app">
    <header class="top-bar"><h1>"Traits on a Tree"</h1></header>
    <main><Board/></main>
  </div>
}
