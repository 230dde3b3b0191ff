view Page() {
  <main class="flow narrow"><h1>"Fool's Gold Lander"</h1></main>
}
