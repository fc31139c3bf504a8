import ./heap_list { HeapList }
import ./stove { Stove }
import ./ticket { Ticket }

view Page() {
  <div class="stall dark">
    <header><h1>"Two Scrapers, " <span>"One Griddle"</span></h1></header>
    <main>
      <Ticket/>
      <Stove/>
      <HeapList/>
    </main>
  </div>
}
