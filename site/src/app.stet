import widgets/toasts
import ./views/drawing_board { DrawingBoard }
import ./views/masthead { Masthead }
import ./views/rigs { Rigs }

view Page() {
  <div class="light page">
    <Masthead></Masthead>
    <main>
      <div class="desk">
        <DrawingBoard/>
        <div class="pile"><Rigs/></div>
      </div>
    </main>
    <toasts.ToastList/>
  </div>
}
