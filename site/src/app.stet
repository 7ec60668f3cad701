import ./views/scene { Scene }

view Page() {
  <main class="dark">
    <h1>"A Road for Any Wheel"</h1>
    <Scene/>
  </main>
}
