import ./views/swing

view Page() {
  <div class="page">
    <header class="masthead">
      <h1>"The Loaded Caber"</h1>
    </header>
    <main class="workshop">
      <swing.SwingPanel/>
    </main>
  </div>
}
