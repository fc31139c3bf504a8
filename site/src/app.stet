import ./board { Board }

view Page() {
  <div class="stall dark">
    <header><h1>"Two Scrapers, " <span>"One Griddle"</span></h1></header>
    <main>
      <section class="stove" aria-label="Stove"><Board/></section>
    </main>
  </div>
}
