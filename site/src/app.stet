import widgets/toasts
import ./views/masthead { Masthead }
import ./views/test_lab { TestLab }

view Page() {
  <div class="light page">
    <Masthead></Masthead>
    <main><TestLab/></main>
    <toasts.ToastList/>
  </div>
}
