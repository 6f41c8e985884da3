import ./stage { Stage }

view Page() {
  <main class="hall dark">
    <Stage/>
  </main>
}
