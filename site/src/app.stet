import ./town_map { TownMap }

view Page() {
  <main class="light">
    <header class="masthead"><h1>"The Ring Comes Back"</h1></header>
    <TownMap/>
  </main>
}
