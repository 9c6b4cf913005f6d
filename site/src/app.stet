import widgets/dialog
import widgets/toasts
import widgets/tooltips
import ./chimes { Speaker, WebAudio }
import ./keys
import ./levers
import ./logbook
import ./panels/clock { ClockPanel }
import ./panels/closeup { Glance }
import ./panels/controls { Controls }
import ./panels/guide { Guide }
import ./panels/inspector { Inspector }
import ./panels/salvage { Salvage }
import ./panels/tap_button
import ./panels/toolbar { Toolbar }
import ./picture/scene { Scene }
import ./play
import ./saving
import ./toy

with Speaker = WebAudio {}

// Neither the bottle nor the discoveries are thrown away without asking. A yes to a flood isn't a
// yes to forgetting, and nothing else writes to what's saved.
claim before toy.start_with(_) { dialog.confirm returned true }
claim before logbook.forget() { dialog.confirm(is_destructive: true) returned true }
claim never uses Storage.set except [logbook.record, logbook.forget, saving.note_play, saving.save]

// No control goes round play.stet, which does the refusing and the saving.
claim never uses toy.handle except [play.attempt]
claim never uses levers.grip except [play.attempt]
claim never uses levers.set_steady_squeeze except [play.attempt]
claim never uses levers.set_warming except [play.attempt]

view Page() {
  <main
    class="dark"
    on.keydown={keys.press(event)}
    on.keyup={keys.release(event)}
    on.pointerdown={tap_button.notice_finger(event)}
  >
    <header>
      <h1>"Divers " <i>"in a"</i> " Bottle"</h1>
      <p>"Five glass divers, one sunken avenue, and the reason things float."</p>
    </header>
    <div class="stage">
      <div class="frame"><Scene/></div>
      <Toolbar/>
      <Glance
        name={toy.chosen}
        team={toy.bottle.team_of(toy.chosen)}
        water={toy.bottle.water}
        visited_turn={toy.visited_turn}
      />
    </div>
    <div class="time"><ClockPanel/></div>
    <div class="bench"><Controls/><Inspector/></div>
    <div class="story" class.stopped={toy.is_stopped}><Guide/><Salvage/></div>
    <toasts.ToastList/>
    <dialog.ConfirmDialog/>
    <tooltips.Tooltips/>
  </main>
}
