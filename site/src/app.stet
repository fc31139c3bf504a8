import ./stove { Stove }

view Page() {
  <div class="stall dark">
    <header><h1>"Two Scrapers, " <span>"One Griddle"</span></h1></header>
    <main>
      <Stove/>
    </main>
  </div>
}
