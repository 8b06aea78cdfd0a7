import browser
import widgets/combobox
import widgets/dialog
import ../rules/search { Match, no_match, places_matching }
import ../rules/standing { tags_for }
import ../state/control_words { text_of }
import ../state/listening
import ../state/navigation
import ../state/voice

pub view Finder(on.close) {
  var typed = ""

  // These are physical keys, since a held G changes its name when she lets go of Shift.
  var pressed_here = Set<Text>()

  // Many patrons press slowly, so the key that opened Find may go on repeating inside it.
  fn ignore_if_held_from_before(key: KeyboardEvent) {
    if not key.repeat { _ = @pressed_here.add(key.code) }
    if @pressed_here.has(key.code) { return }
    key.prevent_default()
    key.stop_propagation()
  }

  fn listen_to_keys() {
    document.on_keydown(key => ignore_if_held_from_before(key), capture: true)
    document.on_keyup(_ => if voice.is_on { say_highlighted_name() }, capture: true)
  }

  <dialog.Dialog class="finder" aria-labelledby="finder-heading" on.close={on.close()}>
    <div class="intro" on.mount={listen_to_keys()}>
      <div class="row">
        <h2 id="finder-heading">"Find by name"</h2>
        <button class="end" on.click={on.close()}>"Close"</button>
      </div>
      <label for="finder">"A book, story, series, detective or narrator"</label>
      <combobox.Combobox
        id="finder"
        data-spoken-name="Name to find"
        autofocus
        mode={:always_open}
        text={@typed}
        options={places_matching(@typed)}
        no_options={no_match}
        on.input={@typed = value}
        on.pick={
          navigation.go_to(value.place)
          on.close()
        }
      >
        view row(found) { {tagged_label(found)} }
      </combobox.Combobox>
    </div>
  </dialog.Dialog>
}

// The focus stays in the field while the arrows move through the names, so nothing else says them.
fn say_highlighted_name() {
  if document.active_element?.id != "finder" { return }
  if document.query_selector("[role=option]") is none { return voice.say(no_match) }
  if text_of(document.query_selector("[role=option][aria-selected=true]")) is some(name) {
    voice.say(name)
  }
}

fn tagged_label(found: Match) -> Text {
  :book(book) = found.place else return found.label
  found.label + tags_for(book, listening.listener).map(tag => ", {tag.label}").join("")
}
