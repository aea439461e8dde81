import widgets/shortcuts
import ./commands
import ./views/agenda { Agenda }
import ./views/form { Form }
import ./views/stage { Stage }

view Page() {
  var listener = shortcuts.Listener()

  <div
    class="page light"
    on.keydown={if @listener.press(event, commands.keys) is some(order) { commands.run(order) }}
  >
    <header><h1>"Three Children, One Coat"</h1><Agenda/></header>
    <main><Stage/><Form/></main>
  </div>
}
