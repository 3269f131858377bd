import ./views/masthead { Masthead }
import ./views/returns { Returns }

view Page() {
  <div class="app">
    <Masthead/>
    <main><Returns/></main>
  </div>
}
