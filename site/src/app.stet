import site
import widgets/toasts
import ./views/next_screen { NextScreen }

const config = site.Config { base: "./" }

view Page() {
  <main class="flow"><NextScreen/></main>
  <toasts.ToastList/>
}
