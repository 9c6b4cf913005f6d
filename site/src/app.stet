import widgets/toasts
import ./panels/controls { Controls }
import ./panels/guide { Guide }
import ./panels/inspector { Inspector }
import ./panels/salvage { Salvage }
import ./picture/scene { Scene }

view Page() {
  <main class="dark">
    <header>
      <h1>"Divers " <i>"in a"</i> " Bottle"</h1>
      <p>"Five glass divers, one sunken avenue, and the reason things float."</p>
    </header>
    <div class="stage"><div class="frame"><Scene/></div></div>
    <div class="bench"><Controls/><Inspector/></div>
    <div class="story"><Guide/><Salvage/></div>
    <toasts.ToastList/>
  </main>
}
