// The buttons at the top of the page, and the dialogs that they open.
import icons { Drawing, Icon }
import widgets/dialog
import ./guide { Guide }
import ./journal { Journal }
import ./lens
import ./play
import ./spotlight

pub view Menu() {
  <div class="menu">
    <Opener title="How to play" icon={icons.book_open}><Guide/></Opener>
    <Opener title="Journal" icon={icons.notebook_text}><Journal/></Opener>
    <MenuButton title="New valley" icon={icons.mountain} on.press={await offer_new_valley()}/>
  </div>
  <dialog.ConfirmDialog/>
}

fn offer_new_valley() {
  is_sure = await dialog.confirm(
    "Start a new valley?",
    detail: "This valley, its herd and its journal will be lost.",
    accept: "Start over",
    is_destructive: true,
  )

  if is_sure {
    play.start_over(Random.below(1_000_000))
    lens.show_whole_valley()
    spotlight.show_everyone()
  }
}

view MenuButton(title: Str, icon: Drawing, on.press) {
  <button class="ghost" aria-label={title} on.click={on.press()}>
    <Icon name={icon}/><span class="wide-only">{title}</span>
  </button>
}

view Opener(title: Str, icon: Drawing, children: view()) {
  var is_open = false

  <MenuButton title={title} icon={icon} on.press={@is_open = true}/>
  if @is_open {
    <dialog.Dialog class="leaflet" aria-label={title} on.close={@is_open = false}>
      <header>
        <h2>{title}</h2>
        <button class="ghost icon" aria-label="Close" on.click={@is_open = false}>
          <Icon name={icons.x}/>
        </button>
      </header>
      children()
    </dialog.Dialog>
  }
}
