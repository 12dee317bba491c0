import ./views/drawing_board { DrawingBoard }

view Page() {
  <div class="light page">
    <h1>"The Sitting Machine"</h1>
    <main class="desk"><DrawingBoard/></main>
  </div>
}
