// Going straight to a matter by typing part of its label, as when its client is on the phone.
import router
import widgets/shortcuts { Command }
import ../../src/matters

pub view Finder(on.close) {
  live open = Server.matters.list_open()
  live closed = Server.matters.list_closed()
  live commands = (@open else []).map(it => Command<Text> { id: it.matter_id, label: it.label })
    + (@closed else []).map(it => Command<Text> { id: it.id, label: "{it.label} (closed)" })

  <shortcuts.Palette
    commands={@commands}
    on.run={router.push("/matters/{value}")}
    on.close={on.close()}
  />
}
