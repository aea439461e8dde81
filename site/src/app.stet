import widgets/dialog
import widgets/shortcuts
import ./commands
import ./game
import ./savings
import ./sound
import ./views/agenda { Agenda }
import ./views/form { Form }
import ./views/offer { Offer }
import ./views/stage { Stage }

// Forgetting the stars needs a yes, and no new code can go around that by saving for itself.
claim before savings.forget() { dialog.confirm returned true }

claim never uses Storage.set except [
  savings.record,
  savings.record_routine,
  savings.forget,
  sound.toggle,
]

view Page() {
  var listener = shortcuts.Listener()
  var shows_offer = false

  fn show_offer() {
    commands.run(:stop)
    @shows_offer = true
  }

  <div
    class="page light"
    on.keydown={if @listener.press(event, commands.keys) is some(wanted) { commands.run(wanted) }}
  >
    <header>
      <hgroup>
        <h1>"Three Children, One Coat"</h1><p>"They need a mortgage. He mustn’t find out."</p>
      </hgroup>
      <Agenda on.finish={show_offer()}/>
    </header>
    <main class.moving={game.level is :moving(_)}>
      <Stage/><Form on.finish={show_offer()}/>
    </main>
    if @shows_offer and savings.is_complete { <Offer on.close={@shows_offer = false}/> }
    <dialog.ConfirmDialog/>
  </div>
}
