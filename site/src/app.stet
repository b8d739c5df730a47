import ./views/overview { Overview }

view Page() {
  <div class="page">
    <header class="masthead"><h1>"Repeating Calendars Compared"</h1></header>
    <main><Overview/></main>
  </div>
}
