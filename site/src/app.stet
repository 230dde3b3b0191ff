import ./stage { Stage }

view Page() {
  <main class="game dark">
    <h1 class="sr-only">"Fool's Gold Lander"</h1>
    <Stage/>
  </main>
}
